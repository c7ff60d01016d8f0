// Reads the parts of a screen of 80 by 24, as a player would.
import extra/tui { Frame }

const status_row = 17
const keys_row = 23
const rules_column = 58

pub data Screen { frame: Frame }

// A rule as it's shown beside the room.
pub data Listed { number: Int, words: Text, is_lit: Bool }

pub fn Screen.text(self) -> Text { @frame.text() }

pub fn Screen.has(self, text: Str) -> Bool { @text().contains(text) }

pub fn Screen.line(self, row: Size) -> Text { @text().lines()[row] }

// What's written on the room's top wall.
pub fn Screen.caption(self) -> Text {
  @line(1).replace("▗", "").replace("▄", "").replace("▖", "").trim()
}

// The cushions that are struck out.
pub fn Screen.tossed_cushions(self) -> List<Text> {
  @frame.runs()[status_row].filter(run => run.style.strike).map(run => run.text)
}

pub fn Screen.snacks(self) -> Int {
  count = @line(status_row).cut_text("Snacks ").1 else panic("no snacks are shown")
  count.first_bytes(1).to_int() else panic("{count} isn't a number")
}

// Her count of his tricks.
pub fn Screen.tally(self) -> Text { @words_between(status_row + 1, status_row + 2) }

// How a win compares with the room's best, which takes the tally's place at the ending.
pub fn Screen.standing(self) -> Text { @words_between(status_row + 1, status_row + 3) }

// Whatever is being said under the room.
pub fn Screen.speech(self) -> Text { @words_between(status_row + 2, keys_row) }

pub fn Screen.room_list(self) -> Text { @words_between(4, status_row + 2) }

pub fn Screen.key_help(self) -> Text { @line(keys_row).trim() }

pub fn Screen.rules(self) -> List<Listed> {
  var listed = List<Listed>()
  for runs in @frame.runs()[2..keys_row] {
    var cells = runs.flat_map(run => run.text.char_list().map(it => (it, run.style.reverse)))
    cells.grow_to(@frame.columns, (' ', false))
    text = cells[rules_column + 2..].map(cell => "{cell.0}").join("")
    if cells[rules_column].0.to_digit(10) is some(number) {
      listed.push(Listed { number, words: text.trim(), is_lit: cells[rules_column + 2].1 })
    } else if not text.is_blank() and not listed.is_empty() {
      listed[listed.size - 1].words += " {text.trim()}"
    }
  }

  listed
}

// The words on these rows, as one line, without the rules that are listed beside them.
fn Screen.words_between(self, first_row: Size, end_row: Size) -> Text {
  lines = @text().lines().map(line => line.char_list())
  left = lines[first_row..end_row].map(
    line => line.first_items(rules_column - 1).map(it => "{it}").join("")
  )
  left.flat_map(line => line.words().list()).join(" ")
}
