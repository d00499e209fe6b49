fn spell(picture: Picture) -> List<Text> {
  List.filled_by(picture.height, y => {
    picture.line(y).map(color => if color == 0 { "." } else { "#" }).join("")
  })
}

test "a rectangle and a repeated line stop just short of their far edges" {
  var picture = Picture.new(4, 4, 0)
  picture.fill(1, 0, 3, 2, 1)
  picture.repeat_line(1, 3)
  expect spell(picture) == [".##.", ".##.", ".##.", "...."]
}

test "text is cut off at the edges, and doesn't wrap to another line" {
  var picture = Picture.new(7, 3, 0)
  picture.write(-2, 0, "TT", 1)
  expect spell(picture) == ["###.###", "#.....#", "#.....#"]
}

test blend {
  0xff8000, 0x0000ff, 100 => 0xff8000
  0xff8000, 0x0000ff, 50  => 0x7f407f
  0xff8000, 0x0000ff, 0   => 0x0000ff
}

test "bytes come as red, green, blue and alpha" {
  expect Picture.new(2, 1, 0x010203).rgba() == [1, 2, 3, 255, 1, 2, 3, 255]
}
