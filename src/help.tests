test "the help fits on the page, with no part of it cut off or covered" {
  text = draw().text()
  expect draw().columns == 80 and draw().rows == 24
  expect (story + "\n" + rail_note).lines().all(line => text.contains(line))
  expect legend.all(((look, meaning)) => text.contains("{look.glyph} {meaning}"))
  expect keys.all(((key, use)) => text.contains("{key.pad_end(key_width)}{use}"))
}
