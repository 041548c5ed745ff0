import ./motion
import ./paper_map { PaperMap }
import ./paper_model { Model }
import ./scenes { Mark, Marks }

const pond = PaperMap {
  title: "Pond",
  hint: "",
  drawing: ".~T ^..\n,#. =..",
  creases: [Line { axis: :x, at: 2 }, Line { axis: :y, at: 1 }],
  start: Place { x: 0, y: 0 },
  moon: Moon { place: Place { x: 1, y: 1 }, height: 2 },
  max_layers: 2,
  punches: 1,
  way_keys: "1sd",
}

fn drawn(traveler: Journey) -> List<Text> {
  var frame = Frame.new((16, 6))
  draw(edit frame, traveler, traveler.surface, pond.moon, :true_color)
  frame.text().trim_end().lines().map(line => "{line.trim_end()}")
}

test "the flat sheet shows its country, its creases, the traveler and the moon" {
  expect drawn(pond.begin())
    == [`         1▏`, `   o   ~  ▏▟▙▖`, `2_/A\___~_▏▜▛▀`, `    * (☾2)▏`, `   *' ┬┴┬┴▏.`]
}

test "a flap shows the back, and how many layers it makes" {
  var traveler = pond.begin()
  traveler.fold(0)
  expect drawn(traveler) == ["", `   o   /\`, `2_/A\_/__2`, `    * (☾2)`, `   *' ╧╧╧2`]
}

test "when the paper is turned over, its creases and holes go with it but the moon doesn't" {
  var traveler = pond.begin()
  traveler.punch()
  traveler.go_through()
  traveler.walk(:south)
  expect drawn(traveler)
    == [`     1▏`, `   /\ ▏   ▗██▖`, `2_/__\▏.__▝██▘`, `  ╤╤╤╤(☾2) o`, `  ╧╧╧╧▏.  /A\`]
}

test layer_mark {
  9  => '9'
  10 => '+'
}

test "the front is cream, and the back is lilac" {
  (front, back) = (art.paper(:front), art.paper(:back))
  expect front.red > front.green > front.blue
  expect back.blue > back.red > back.green
}

// The paper has a margin of two columns and one row, for its creases' keys.
fn Marks.in_cell(self, spot: (Int, Int), column: Int, row: Int) -> Mark {
  @at(2 + 4 * spot.0 + column, 1 + 2 * spot.1 + row)
}

// Looks at the lower row of a cell, which the moon's mark never hides.
fn check_pile(marks: Marks, model: Model, spot: (Int, Int)) {
  row = List.filled_by(4, column => marks.in_cell(spot, column, 1))
  pile = model.desk.pile(spot)
  top = pile.last() else {
    expect row.all(mark => mark == Mark {})
    return
  }

  // A crease may take the first column, and the blanks.
  stamp = art.stamp(model.terrain(top))
  var print = "{stamp.rows[1]}"
  if pile.size > 1 {
    _ = print.pop()
    print.add("{pile.size}")
  }

  expect row[1..].map(mark => if mark.char == '_' { ' ' } else { mark.char })
    == print.char_list()[1..]

  var ground = art.paper(if top.is_front_up { :front } else { :back }).toward(stamp.ink, stamp.wash)
  for _ in pile[1..] { ground = ground.toward(rgb(0xffffff), 14) }
  expect row[1].style.background == ground.color()

  // The night shows only through a hole that goes right through.
  expect (row[1].style.color == art.night.color()) == pile.all(square => square.has_hole)

  for (column, beside) in [(0, spot.0 - 1), (3, spot.0 + 1)] {
    is_in_shadow = model.desk.pile((beside, spot.1)).size > pile.size
    expect (row[column].style.background != ground.color()) == is_in_shadow
  }
}

fn check_creases(marks: Marks, model: Model, hidden: (Int, Int)?) {
  lines = model.map.creases.map(crease => model.line_of(crease))
  for spot, _ in model.desk.piles {
    if spot == hidden { continue }
    expect (marks.in_cell(spot, 0, 1).char == '▏') == lines.has(Line { axis: :x, at: spot.0 })
    expect marks.in_cell(spot, 1, 1).style.underline == lines.has(Line { axis: :y, at: spot.1 + 1 })
  }

  for at in 1..model.width {
    expect marks.at(1 + 4 * at, 0).char == key_for(lines, Line { axis: :x, at })
  }

  for at in 1..model.height {
    expect marks.at(0, 2 * at).char == key_for(lines, Line { axis: :y, at })
  }
}

// Creases that lie on one line make the same fold, and the last one's key is shown.
fn key_for(lines: [Line?], line: Line) -> Char {
  number = lines.find_last_where(other => other == line) else return ' '
  Char("123456"[number])
}

fn check_board(traveler: Journey, surface: Surface, model: Model, hers: (Int, Int)?) {
  var frame = Frame.new((4 * model.width + 4, 2 * model.height + 2))
  moon = model.map.moon
  draw(edit frame, traveler, surface, moon, :true_color)
  marks = Marks.of(frame)
  for y in 0..model.height {
    for x in 0..model.width {
      spot = (x, y)
      expect (marks.in_cell(spot, 1, 1).char == 'A') == (spot == hers)
      expect (marks.in_cell(spot, 1, 0).char == '☾')
        == (Place { x, y } == moon.place and spot != hers)
      if spot == hers {
        ground = if model.desk.top(spot).has_hole { art.night } else { art.cloak }
        expect marks.in_cell(spot, 1, 1).style.background == ground.color()
      } else {
        check_pile(marks, model, spot)
      }
    }
  }

  expect frame.text().contains("(☾{moon.height})") == (hers != (moon.place.x, moon.place.y))
  check_creases(marks, model, hers)
}

test "none of the moon's mark shows while she is in view below it, and otherwise all of it does" {
  for scene in scenes.of_game(each(0..scenes.game_count)) {
    (traveler, model) = (scene.real, scene.model)
    hers = Place { x: model.traveler.0, y: model.traveler.1 }
    for place in [hers, Place { ..hers, x: (hers.x + 1) % model.width }] {
      for surface in Surface.all {
        var frame = Frame.new((4 * model.width + 4, 2 * model.height + 2))
        draw(edit frame, traveler, surface, Moon { place, height: 2 }, :true_color)
        lit = Marks.of(frame).inked().filter(mark => mark.style.background == art.moonlight.color())
        is_hidden = place == hers and surface == traveler.surface
        expect lit.map(mark => "{mark.char}").join("") == if is_hidden { "" } else { "(☾2)" }
      }
    }
  }
}

test "the board shows the top of each of the model's piles" {
  for scene in scenes.of_game(each(0..scenes.game_count)) {
    check_board(scene.real, scene.real.surface, scene.model, scene.model.traveler)
  }
}

test "a look at the other side shows the model's piles turned over, without her" {
  for scene in scenes.of_game(each(0..scenes.game_count)) {
    var turned = copy scene.model
    turned.turn_over()
    check_board(scene.real, scene.real.surface.other(), turned, none)
  }
}

// Paper that has every ground on both sides, at each step of being rolled up into 11 layers. The
// roll is two cells wide, and one is a layer taller, so that it shades the other.
fn rolled_up(surface: Surface) -> List<Journey> {
  rows = ".,=~T^#".chars.map(symbol => "{symbol}".repeat(22))
  creases = List.filled_by(10, turn => 21 - 2 * turn)
  var traveler = PaperMap {
    ..pond,
    drawing: rows.map(row => "{row} {row}").join("\n"),
    creases: creases.map(at => Line { axis: :x, at }),
    max_layers: 11,
  }.begin()

  if surface is :bottom {
    traveler.punch()
    traveler.go_through()
  }

  List.filled_by(creases.size, crease => {
    traveler.fold(crease)
    copy traveler
  })
}

fn check_patterns(traveler: Journey, surface: Surface, palette: ColorSupport) {
  var frame = Frame.new((4 * traveler.sheet.width + 4, 2 * traveler.sheet.height + 2))
  draw(edit frame, traveler, surface, pond.moon, palette)
  (marks, meant) = (Marks.on_terminal(frame, palette).inked(), Marks.of(frame).inked())
  expect marks.map(mark => mark.char) == meant.map(mark => mark.char)
  for at, mark in marks {
    expect mark.style.color != mark.style.background

    // A hole with paper under it mustn't look like one that goes right through.
    if mark.char == '█' and mark.style.color is :black {
      expect meant[at].style.color == art.night.color()
    }
  }
}

test "in any palette, every ground's pattern shows on both sides, at any height and in shadow" {
  palette = each(ColorSupport.ansi16, :ansi256, :true_color)
  steps = rolled_up(each(Surface.all))
  expect steps.map(step => step.layout.thickest()) == List.filled_by(10, step => step + 2)
  for traveler in steps { check_patterns(traveler, traveler.surface, palette) }
}

test "in any palette, holes, creases and counts of layers show too" {
  palette = each(ColorSupport.ansi16, :ansi256, :true_color)
  for scene in scenes.of_game(each(0..scenes.game_count)) {
    for surface in Surface.all { check_patterns(scene.real, surface, palette) }
  }
}

// The ratio of two colors' light, as WCAG defines it.
fn contrast(first: tui.Color, second: tui.Color) -> F64 {
  light = [first, second].map(color => {
    seen = scenes.as_seen(color)
    0.05 + [(0.2126, seen.red), (0.7152, seen.green), (0.0722, seen.blue)].sum(
      ((weight, channel)) => weight * colors.srgb_to_linear(F64(channel) / 255.0)
    )
  })

  max(light[0], light[1]) / min(light[0], light[1])
}

// What a terminal shows of one game's paper, from both sides. After the last game comes the roll,
// which also turns over, and so passes through the deepest shade.
fn marks_shown(game: Size, palette: ColorSupport) -> List<Mark> {
  pictures = Surface.all.flat_map(surface => if game < scenes.game_count {
    scenes.of_game(game).map(scene => paper_picture(scene.real, surface))
  } else {
    rolled_up(surface).flat_map(roll => {
      motion.turning_over(roll, surface) + [paper_picture(roll, surface)]
    })
  })

  pictures.flat_map(paper => {
    var frame = Frame.new((paper.columns, paper.rows))
    paint(edit frame, (0, 0), paper, palette)
    Marks.on_terminal(frame, palette).inked()
  })
}

test "with 16 colors, every count is black or bright white, whichever stands out more" {
  counts =
    marks_shown(each(0..=scenes.game_count), :ansi16).filter(mark => mark.char is '2'..='9' | '+')
  expect not counts.is_empty()

  inks: [tui.Color; 2] = [:black, :numbered(15)]
  for mark in counts {
    expect inks.max_by(ink => contrast(ink, mark.style.background)) == mark.style.color
  }
}

test "in any palette, the trees are green, and no other mark is" {
  palette = each(ColorSupport.ansi16, :ansi256, :true_color)
  marks = marks_shown(each(0..=scenes.game_count), palette)
  for mark in marks {
    if mark.char is '▗' | '▖' { continue }  // A hole has these corners too.
    expect scenes.is_green(mark.style.color) == (mark.char is '▟' | '▙' | '▀' | '▜' | '▛')
  }
}
