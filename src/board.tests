import ./helpers { rambles, steps }
import ./referee
import ./room { Room }

fn picture(scene: Scene) -> Frame { draw(scene, 0, :ansi256) }

test "the room shows its furniture, each with its color's initial" {
  lines = picture(Scene.start(:monday)).text().lines().map(line => Text(line))
  expect lines.size == 16
  expect lines[5].starts_with("▐sofa ") and lines[6].starts_with("▐b    ")
  expect lines[1].contains("piano") and lines[5].ends_with("stair▌")
}

test "the lava bubbles" {
  expect picture(Scene.start(:monday)).text() != draw(Scene.start(:monday), 1, :ansi256).text()
}

test "the boy is drawn on what he's standing on, with his footprints behind him" {
  route = steps("^ g>")
  var frame = picture(route[1].after)
  draw_footprints(edit frame, route)
  lines = frame.text().lines().map(line => Text(line))
  expect lines[5].starts_with("▐sofa (~~~)") and lines[6].starts_with(`▐b →  g\o/ `)
  expect lines[7].starts_with("▐     stool") and lines[8].starts_with("▐b ↑  b    ")
}

// Her rules name things and colors, so he has to be able to tell them from the picture.
test "whatever he stands on is drawn with the name and the color that the referee knows it by" {
  var seen = Set<Text>()
  walks = Room.all.flat_map(room => rambles(0, room) + rambles(1, room) + rambles(2, room))
  for step in walks.join([]) {
    (thing, spot) = (referee.thing_under(step.after), step.after.boy)
    lines = picture(step.after).text().lines().map(line => line.char_list())
    (left, top) = (1 + spot.column * 5, 1 + spot.row * 2)
    expect "{lines[top + 1][left]}" == (referee.color_of(thing)?.first_bytes(1) else "▁")

    label = lines[top][left..left + 5].map(it => "{it}").join("")
    if not label.is_blank() { seen.add("{thing}: {label}") }
  }

  expect seen.difference(Set.of(short_labels)) == Set.of(full_labels)
}

const short_labels: List<Text> = [
  "chair: chai ",
  "table: tabl ",
  "piano: pian ",
  "stairs: stai ",
  "stool: stoo ",
  `basket: \##/ `,
  "blue cushion: (~~) ",
  "green cushion: (~~) ",
  "yellow cushion: (~~) ",
]

const full_labels: List<Text> = [
  "sofa: sofa ",
  "chair: chair",
  "toy box: toys ",
  "table: table",
  "piano: piano",
  "pouf: pouf ",
  "stairs: stair",
  "stool: stool",
  `basket: \###/`,
  "door: door ",
  "blue cushion: (~~~)",
  "green cushion: (~~~)",
  "yellow cushion: (~~~)",
]

test "a label is shortened only while it has another right behind it" {
  expect picture(Scene.start(:monday)).text().contains("chai door ")
  expect picture(steps(">^^^")[3].after).text().contains("stoo chai door ")
  expect picture(steps(">^^^>>>")[6].after).text().contains("stoo chair")
}

test "no label runs into its neighbor's" {
  for step in rambles(each(0..3), each(Room.all)).join([]) {
    lines = picture(step.after).text().lines().map(line => line.char_list())
    for row in 0..rows {
      for column in 1..columns {
        pair = [Spot { column: column - 1, row }, Spot { column, row }]
        if pair.all(spot => step.after.perch_at(spot) is not none) {
          expect lines[1 + row * 2][column * 5..column * 5 + 2].has(' ')
        }
      }
    }
  }
}

test "the door stands on the rug or on the floor, whichever is there" {
  (room, script, tile) = each((Room.tuesday, "<<^<", Tile.rug), (Room.friday, "^>>", Tile.floor))
  swung = steps(script, room).last() else panic("no moves")
  panel = picture(swung.after).runs()[3].filter(run => run.text.contains("█"))
  expect panel.map(run => run.style.background) == [ground_style(tile, :ansi256).background]
}
