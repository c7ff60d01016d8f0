import ./helpers { steps }

test "the room shows its furniture, each with its color's initial" {
  lines = draw(Scene {}, 0).text().lines().map(line => Text(line))
  expect lines.size == 16
  expect lines[5].starts_with("▐sofa ") and lines[6].starts_with("▐b    ")
  expect lines[1].contains("piano") and lines[5].ends_with("stair▌")
}

test "the lava bubbles" { expect draw(Scene {}, 0).text() != draw(Scene {}, 1).text() }

test "the boy is drawn on what he's standing on, with his footprints behind him" {
  route = steps("^ g>")
  var frame = draw(route[1].after, 0)
  draw_footprints(edit frame, route)
  lines = frame.text().lines().map(line => Text(line))
  expect lines[5].starts_with("▐sofa (~~~)") and lines[6].starts_with(`▐b →  g\o/ `)
  expect lines[7].starts_with("▐     stool") and lines[8].starts_with("▐b ↑  b    ")
}
