fn spell(picture: Picture) -> List<Text> {
  List.filled_by(picture.height, y => {
    picture.line(y).map(color => if color == 0 { "." } else { "#" }).join("")
  })
}

test "a rectangle and a repeated line stop just short of their far edges" {
  var pixels = List.filled(16, Color(0))
  fill(edit pixels, 4, Rectangle { left: 1, top: 0, right: 3, bottom: 2 }, 1)
  repeat_line(edit pixels[4..12], 4)
  expect spell(Picture.new(4, 4, pixels)) == [".##.", ".##.", ".##.", "...."]
}

test "text can reach every edge of its band" {
  var pixels = List.filled(77, Color(0))
  write(edit pixels, 11, 0, 0, "TT", 1)
  expect spell(Picture.new(11, 7, pixels)) == ["#####.#####"] + List<Text>.filled(6, "..#.....#..")
}

test blend {
  0xff8000, 0x0000ff, 100 => 0xff8000
  0xff8000, 0x0000ff, 50  => 0x7f407f
  0xff8000, 0x0000ff, 0   => 0x0000ff
}

test "bytes come as red, green, blue and alpha" {
  expect Picture.new(2, 1, [0x010203, 0x010203]).rgba() == [1, 2, 3, 255, 1, 2, 3, 255]
}
