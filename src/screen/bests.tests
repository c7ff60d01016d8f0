// What the ending and the list say about his scores, and what reaches the file.
import system { FakeDisk }
import /test/playing { by_basket, keys_for, moves, new_game, no_long_rides }
import /src/app { App }
import ./player {
  announcing, last_crossing, look_at_list, screen_of, type_in_view, winning_keys, won,
}
import ./reading { Screen }

with Fs, Disk, FileInfo, FileControl = FakeDisk.new()

// Wins another game on Monday, in 9 steps and with 1 snack left, after this many hints.
fn win_again(edit app: App, hints: Size) -> Screen {
  (app.game, app.mode) = (last_crossing().game, :crossing)
  type_in_view(edit app, "{"t".repeat(hints)} {winning_keys}")
}

test "the ending counts the hints, the steps and the snacks that are left" {
  var app = last_crossing()
  expect type_in_view(edit app, "s3 s4 t l t r {keys_for(moves(by_basket))}").speech()
    == "“Fine, Big Whale is safe. That's all of them. YOU WIN, with 2 hints, 9 steps and 1 snack left. Tomorrow the CEILING is lava.”"
}

test "the ending says that it's a new best, or what the room's best is" {
  var app = new_game()
  expect win_again(edit app, hints: 1).standing() == "That's a new best for Monday!"
  expect win_again(edit app, hints: each(1, 2)).standing()
    == "Room's best: 1 hint, 9 steps and 1 snack left."
  ending = win_again(edit app, hints: 0)
  expect ending.standing() == "That's a new best for Monday!"

  // Later keys don't enter the same win again, as a tie with itself.
  expect type_in_view(edit app, "x l m x ? x").text() == ending.text()
}

test "the list gives each room's best" {
  var app = won()
  expect look_at_list(edit app)
    == "▶ 1 Monday 0 hints, 9 steps and 1 snack left 2 Tuesday not won yet 3 Wednesday not won yet 4 Thursday not won yet 5 Friday not won yet"
}

test "a best is still there for the next game, and doesn't change her rules" {
  _ = won()
  var app = announcing()
  expect screen_of(app).speech().ends_with("NEW RULE: {no_long_rides}!”")
  expect look_at_list(edit app)
    .starts_with("▶ 1 Monday 0 hints, 9 steps and 1 snack left 2 Tuesday")
  expect win_again(edit app, hints: 1).standing()
    == "Room's best: 0 hints, 9 steps and 1 snack left."
}

test "bests that he has deleted stay deleted" {
  var app = won()
  Fs.files.clear()
  expect look_at_list(edit app).count("not won yet") == 5
  expect win_again(edit app, hints: 1).standing() == "That's a new best for Monday!"
}

test "nothing but a win writes to the file" {
  var app = last_crossing()
  type_in_view(edit app, "{winning_keys.trim_suffix("l")} m x t ? x m22 m3 qq")
  expect app.has_quit and Fs.files.is_empty() and Fs.changes_tried == 0
}

test "a file that doesn't hold scores is left untouched, and the list and the ending say so" {
  contents = each(
    "milk, eggs",
    "",
    "\{}",
    "[]",
    `{"bests":[],"milk":2}`,
    `{"bests":[["monday",{"hints":0,"steps":9,"snacks_left":4}]]}`,
    "x".repeat(200_000),
  )
  Fs.files["scores"] = copy contents.bytes
  var app = new_game()
  expect look_at_list(edit app).ends_with("Friday not won yet Scores aren't being saved.")
  expect win_again(edit app, hints: 0).standing()
    == "That's a new best for Monday! Scores aren't being saved."
  expect win_again(edit app, hints: 1).standing()
    == "Room's best: 0 hints, 9 steps and 1 snack left. Scores aren't being saved."
  expect Fs.files.size == 1 and Fs.files.get("scores") == contents.bytes and Fs.changes_tried == 0
}

test "so is a file that can't be read" {
  if each(true, false) {
    Fs.folders["scores"] = true
  } else {
    (Fs.files["scores"], Fs.denied) = ([], ["scores"])
  }

  var app = won()
  expect screen_of(app).standing().ends_with("Scores aren't being saved.") and Fs.changes_tried == 0
  expect look_at_list(edit app).ends_with("Scores aren't being saved.")
}

test "if saving fails, the win stands, and it's saved with the next one" {
  Fs.free_bytes = 0
  var app = won()
  expect screen_of(app).standing() == "That's a new best for Monday! But it wasn't saved."
  expect look_at_list(edit app).contains("Monday 0 hints, 9 steps and 1 snack left (not saved) 2")

  Fs.free_bytes = 1_000_000
  expect win_again(edit app, hints: 1).standing()
    == "Room's best: 0 hints, 9 steps and 1 snack left."
  var later = new_game()
  expect look_at_list(edit later).contains("Monday 0 hints, 9 steps and 1 snack left 2")
}
