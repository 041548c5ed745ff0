import ./level { Level }

const pond = Level {
  title: "Pond",
  hint: "",
  drawing: ".~T ^..\n,#. =..",
  creases: [Line { axis: :x, at: 2 }, Line { axis: :y, at: 1 }],
  start: Place { x: 0, y: 0 },
  moon: Moon { place: Place { x: 1, y: 1 }, height: 2 },
  max_layers: 2,
  punches: 1,
  route: "1se",
}

fn drawn(traveler: Journey) -> List<Text> {
  var frame = Frame.new((16, 6))
  draw(edit frame, traveler, traveler.surface, pond.moon)
  frame.text().trim_end().lines().map(line => "{line.trim_end()}")
}

test "the flat sheet shows its country, its creases, the traveler and the moon" {
  expect drawn(pond.begin())
    == [`         1▏`, `   o   ~  ▏▟▙▖`, `2_/A\___~_▏▜▛▀`, `    * (☾2)▏`, `   *' ┬┴┬┴▏.`]
}

test "a flap shows the back, and how many layers it makes" {
  var traveler = pond.begin()
  traveler.fold(0)
  expect drawn(traveler) == ["", `   o   /\`, `2_/A\_/__2`, `    * (☾2)`, `   *' ╧╧╧2`]
}

test "when the paper is turned over, its creases and holes go with it but the moon doesn't" {
  var traveler = pond.begin()
  traveler.punch()
  traveler.go_through()
  traveler.walk(:south)
  expect drawn(traveler)
    == [`     1▏`, `   /\ ▏   ▗██▖`, `2_/__\▏.__▝██▘`, `  ╤╤╤╤(☾2) o`, `  ╧╧╧╧▏.  /A\`]
}
