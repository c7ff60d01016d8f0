test "the room shows its furniture, each with its color's initial" {
  lines = draw(0).text().lines().map(line => Text(line))
  expect lines.size == 16
  expect lines[5].starts_with("▐sofa ") and lines[6].starts_with("▐b    ")
  expect lines[1].contains("piano") and lines[5].ends_with("stair▌")
}

test "the lava bubbles" { expect draw(0).text() != draw(1).text() }
