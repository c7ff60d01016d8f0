import ./helpers { rambles, steps }
import ./referee

test "the room shows its furniture, each with its color's initial" {
  lines = draw(Scene.start(:monday), 0).text().lines().map(line => Text(line))
  expect lines.size == 16
  expect lines[5].starts_with("▐sofa ") and lines[6].starts_with("▐b    ")
  expect lines[1].contains("piano") and lines[5].ends_with("stair▌")
}

test "the lava bubbles" {
  expect draw(Scene.start(:monday), 0).text() != draw(Scene.start(:monday), 1).text()
}

test "the boy is drawn on what he's standing on, with his footprints behind him" {
  route = steps("^ g>")
  var frame = draw(route[1].after, 0)
  draw_footprints(edit frame, route)
  lines = frame.text().lines().map(line => Text(line))
  expect lines[5].starts_with("▐sofa (~~~)") and lines[6].starts_with(`▐b →  g\o/ `)
  expect lines[7].starts_with("▐     stool") and lines[8].starts_with("▐b ↑  b    ")
}

// Her rules name things and colors, so he has to be able to tell them from the picture.
test "whatever he stands on is drawn with the name and the color that the referee knows it by" {
  var seen = Set<Text>()
  walks = Room.all.flat_map(room => rambles(0, room) + rambles(1, room) + rambles(2, room))
  for step in walks.join([]) {
    (thing, spot) = (referee.thing_under(step.after), step.after.boy)
    lines = draw(step.after, 0).text().lines().map(line => line.char_list())
    (left, top) = (1 + spot.column * 5, 1 + spot.row * 2)
    expect "{lines[top + 1][left]}" == (referee.color_of(thing)?.first_bytes(1) else "▁")

    label = lines[top][left..left + 5].map(it => "{it}").join("")
    if not label.is_blank() { seen.add("{thing}: {label}") }
  }

  expect seen.difference(Set.of(short_labels)) == Set.of(full_labels)
}

const short_labels: List<Text> = [
  "chair: chai ",
  "table: tabl ",
  "piano: pian ",
  "stairs: stai ",
  "stool: stoo ",
  `basket: \##/ `,
  "blue cushion: (~~) ",
  "green cushion: (~~) ",
  "yellow cushion: (~~) ",
]

const full_labels: List<Text> = [
  "sofa: sofa ",
  "chair: chair",
  "toy box: toys ",
  "table: table",
  "piano: piano",
  "pouf: pouf ",
  "stairs: stair",
  "stool: stool",
  `basket: \###/`,
  "door: door ",
  "blue cushion: (~~~)",
  "green cushion: (~~~)",
  "yellow cushion: (~~~)",
]

test "a label is shortened only while it has another right behind it" {
  expect draw(Scene.start(:monday), 0).text().contains("chai door ")
  expect draw(steps(">^^^")[3].after, 0).text().contains("stoo chai door ")
  expect draw(steps(">^^^>>>")[6].after, 0).text().contains("stoo chair")
}

test "no label runs into its neighbor's" {
  for step in rambles(each(0..3), each(Room.all)).join([]) {
    lines = draw(step.after, 0).text().lines().map(line => line.char_list())
    for row in 0..rows {
      for column in 1..columns {
        pair = [Spot { column: column - 1, row }, Spot { column, row }]
        if pair.all(spot => step.after.perch_at(spot) is not none) {
          expect lines[1 + row * 2][column * 5..column * 5 + 2].has(' ')
        }
      }
    }
  }
}

test "the door stands on the rug or on the floor, whichever is there" {
  (room, script, floor) =
    each((Room.tuesday, "<<^<", rug_style(:ansi256)), (Room.friday, "^>>", lava))
  swung = steps(script, room).last() else panic("no moves")
  panel = draw(swung.after, 0).runs()[3].filter(run => run.text.contains("█"))
  expect panel.map(run => run.style.background) == [floor.background]
}
