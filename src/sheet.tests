import ./geometry { Fold }

fn upright(at: Int) -> Line { Line { axis: :x, at } }

test "the back is drawn as if the sheet were turned like a page" {
  sheet = Sheet.from_drawing(".,= ~T^", [])
  expect sheet.terrain(0, :front) == :meadow and sheet.terrain(0, :back) == :mountain
  expect sheet.terrain(2, :front) == :bridge and sheet.terrain(2, :back) == :water
}

test "a faulty drawing is refused" {
  expect Sheet.from_drawing("", []) fails :empty
  expect Sheet.from_drawing(each("..", ".. .", ". .\n.. .."), []) fails :uneven_rows
  expect Sheet.from_drawing(". ?", []) fails :unknown_symbol
  expect Sheet.from_drawing(".. ..", [upright(each(0, 2))]) fails :crease_outside
}

test "a crease moves with its flap, and closes when the paper bends there" {
  across = Line { axis: :y, at: 1 }
  creases: List<Line> = [upright(3), upright(4), upright(5), across]
  sheet = Sheet.from_drawing("...... ......\n...... ......", creases)

  once = Layout.flat(6, 2).folded(Fold { line: upright(4), flap: :high, onto: :top })
  expect sheet.open_crease(each(0, 2), once) == upright(3)
  expect sheet.open_crease(1, once) is none

  twice = once.folded(Fold { line: upright(3), flap: :high, onto: :top })
  expect sheet.open_crease(each(0..3), twice) is none
  expect sheet.open_crease(3, twice) == across
}
