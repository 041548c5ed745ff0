import ./scenes { Marks }

test "with 16 colors, any ink shows on any paper, however it's shaded" (
  ink: Rgb,
  paper: Rgb,
  shade: Percent,
  subject: Subject,
) {
  var drawing = Picture.new(1, 1), frame = Frame.new((1, 1))
  drawing.set(0, 0, Glyph { char: '~', ink, paper, subject }.shaded(shade))
  drawing.paint(edit frame, 0, 0, :ansi16)
  style = Marks.on_terminal(frame, :ansi16).at(0, 0).style
  expect style.color != style.background
}
