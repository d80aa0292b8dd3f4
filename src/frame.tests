test "a frame is written as a PPM picture, with what's painted on it" {
  var frame = Film(2, 1, rgb(0x102030))
  frame.paint_box(1, 0, 1, 1, ink(rgb(0x302010)), opacity: 128)
  frame.paint_box(each(-1, 2), each(-1, 0, 1), 1, 1, ink(rgb(0xffffff)))
  expect frame.ppm() == concat(["P6\n2 1\n255\n", [0x10, 0x20, 0x30, 0x20, 0x20, 0x20]])
}

test "text reads from the left" {
  var frame = Film(text_width("+7"), glyph_height, rgb(0))
  frame.write(0, 0, "+7", ink(rgb(0xffffff)))
  picture = List.filled_by(frame.rows, row => {
    List
      .filled_by(frame.columns, column => if frame.light(column, row).red > 0 { "#" } else { "." })
      .join("")
  })

  expect picture == ["....###", ".#....#", "###...#", ".#...#.", ".....#."]
}

test "a frame in a terminal names each color once, and pads an odd row" {
  frame = Film(2, 3, rgb(0x010203))
  expect frame.ansi()
    == "\u{1b}[38;2;1;2;3;48;2;1;2;3m▀▀\u{1b}[0m\n" + "\u{1b}[38;2;1;2;3;48;2;0;0;0m▀▀\u{1b}[0m\n"
}
