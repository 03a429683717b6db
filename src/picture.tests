fn Picture.text(self) -> Text {
  var frame = Frame.new((@columns, @rows))
  @show(edit frame, 0, 0)
  frame.text().trim_end()
}

test "two pixels share a cell" {
  var picture = Picture.new(4, 1, 0)
  for (x, y) in [(0, 0), (1, 1), (2, 0), (2, 1), (3, 0)] { picture.set_pixel(x, y, 0xff0000) }
  picture.set_pixel(3, 1, 0x00ff00)
  expect picture.text() == "▀▄█▀"
  expect picture.cells[3].look() == ('▀', 0xff0000, 0x00ff00)
}

test "dots make Braille, behind letters and pixels" {
  var picture = Picture.new(3, 1, 0)
  picture.write(1, 0, "JJ", 0xffffff)
  picture.set_pixel(2, 0, 0xffffff)
  for x in 0..6 { picture.set_dot(x, 3 * (x % 2), 0x00ff00) }
  expect picture.text() == "⢁J▀"
  expect picture.cells[1].ink == 0xffffff
}

test "what's drawn outside the picture is left out" {
  var picture = Picture.new(2, 2, 0)
  for (x, y) in [(-1, 0), (0, -1), (4, 0), (0, 8)] {
    picture.set_pixel(x, y, 0xffffff)
    picture.set_dot(x, y, 0xffffff)
    picture.set_background(x, y, 0xffffff)
    picture.write(x, y, "x", 0xffffff)
  }

  expect picture == Picture.new(2, 2, 0)
}
