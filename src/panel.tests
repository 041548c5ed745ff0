import colors { ColorSupport }
import ./atlas { maps }
import ./journey { Move }
import ./paper_map { PaperMap }
import ./paper_model { Model, Square, Twins }
import ./scenes { Marks }

const stairs = 3

fn after(moves: [Move]) -> Journey {
  var traveler = maps[stairs].begin()
  for move in moves { traveler.make(move) }
  traveler
}

fn outlooks(moves: [Move]) -> List<Text> {
  status_lines(after(moves), maps[stairs].moon)[2..].map(line => line.0)
}

test "each fold makes the next ones harder" {
  expect outlooks([]) == ["1 makes 2 ■■□□", "2 would cover her", "3 makes 2 ■■□□"]
  expect outlooks([:fold(0)]) == ["1 is folded", "2 makes 3 ■■■□", "3 makes 4 ■■■■"]
  expect outlooks([:fold(0), :fold(1)])[2] == "3 is too thick: 6 layers"
}

test "the side view has a dot for each layer, and two for the traveler" {
  traveler = after([:fold(0), :fold(1)])
  heights = List.filled_by(7, x => {
    [0, 1, 2, 3, 4].count(
      altitude => sky_dot(traveler, maps[stairs].moon, 2 * x, altitude) is not none
    )
  })

  expect heights == [1, 1 + 2, 1, 3, 3, 3, 0]
}

test "the flat sheet says which side she is on" {
  var frame = Frame.new((columns, 18))
  draw(edit frame, after([]), maps[stairs].moon, :true_color)
  expect frame.text().contains("front (here)") and not frame.text().contains("back (here)")
  draw(edit frame, after(maps[stairs].way()), maps[stairs].moon, :true_color)
  expect frame.text().contains("back (here)") and frame.text().contains("Height 4 of 4")
}

fn drawn(traveler: Journey, moon: Moon, palette: ColorSupport = :true_color) -> Frame {
  var frame = art.blank((columns, 18))
  draw(edit frame, traveler, moon, palette)
  frame
}

test "the side view shows the model's piles along her row, and the moon over its place" {
  for scene in scenes.of_game(each(0..scenes.game_count)) {
    (model, moon) = (scene.model, scene.model.map.moon)
    marks = Marks.of(drawn(scene.real, moon))
    for x in 0..2 * model.width {
      spot = (x / 2, model.traveler.1)
      upward = List.filled_by(14, altitude => marks.dot(1 + x, 13 - altitude))

      stripes = [art.paper(:front), art.paper(:front).toward(art.pencil, 30)]
      var tower = List.filled_by(model.desk.pile(spot).size, layer => stripes[layer % 2].color())
      if spot == model.traveler { tower += [art.cloak.color(), art.chalk.color()] }
      expect upward[..tower.size] == tower
      expect upward[tower.size..].all(
        dot => dot == art.night.color() or dot == art.moonlight.color()
      )

      // The moon begins just above where her head would be, unless something is in front of it.
      if spot.0 == moon.place.x and tower.size <= moon.height + 2 {
        expect upward.find(art.moonlight.color()) == moon.height + 2
      }
    }
  }
}

fn flat_color(model: Model, home: (Int, Int), is_front_up: Bool) -> Rgb {
  square = Square { home, is_front_up, has_hole: model.desk.has_hole_in(home) }
  if square == model.desk.top(model.traveler) { return art.cloak }
  if square.has_hole { return art.night }

  stamp = art.stamp(model.terrain(square))
  paper = art.paper(if is_front_up { :front } else { :back })
  paper.toward(stamp.ink, stamp.wash).toward(stamp.ink, stamp.wash)
}

test "the little sheets show each side as it's drawn in the atlas, with her and the holes" {
  for scene in scenes.of_game(each(0..scenes.game_count)) {
    model = scene.model
    frame = drawn(scene.real, model.map.moon)
    marks = Marks.of(frame)
    for y in 0..model.height {
      for x in 0..model.width {
        expect marks.dot(1 + x, 28 + y) == flat_color(model, (x, y), true).color()
        expect marks.dot(14 + x, 28 + y)
          == flat_color(model, (model.width - 1 - x, y), false).color()
      }
    }

    is_on_front = model.desk.top(model.traveler).is_front_up
    expect frame.text().contains("front (here)") == is_on_front
    expect frame.text().contains("back (here)") != is_on_front
  }
}

fn outlook_in(model: Model, crease: Size) -> Text {
  var trial = copy model
  trial.make(:fold(crease)) catch reason {
    return match reason {
      :would_cover => "would cover her"
      :too_thick(layers) => "is too thick: {layers} layers"
      else => "is folded"
    }
  }

  "makes {trial.desk.thickest()} ■"
}

test "on each map, the panel has room to say just what the model would do" {
  for scene in scenes.of_game(each(0..maps.size)) {
    (model, map) = (scene.model, scene.model.map)
    text = drawn(scene.real, map.moon).text()
    height = model.desk.pile(model.traveler).size
    expect text.contains("Height {height} of {map.moon.height}  Punches {model.punches}")
    expect text.contains("takes {map.max_layers} layers")
    for crease in 0..map.creases.size {
      expect text.contains("{crease + 1} {outlook_in(model, crease)}")
    }
  }
}

// What a dot on a little sheet stands for.
fn meaning(model: Model, home: (Int, Int), is_front_up: Bool) -> Text {
  square = Square { home, is_front_up, has_hole: model.desk.has_hole_in(home) }
  if square == model.desk.top(model.traveler) { return "her" }

  terrain = model.terrain(square)
  if terrain is :meadow | :flowers | :bridge { "open ground" } else { "{terrain.name}" }
}

// A sheet with every ground on both sides, where she stands beside a hole on one and then the
// other.
fn on_every_ground() -> List<Twins> {
  var twins = Twins.new(PaperMap {
    ..maps[0],
    drawing: "..,=~T^# ..,=~T^#\n........ ........",
    start: Place { x: 0, y: 1 },
    moon: Moon { place: Place { x: 0, y: 0 }, height: 2 },
    punches: 1,
  })

  [Move.punch, :walk(:east), :walk(:west), :go_through, :walk(:west)].map(move => {
    twins.make(move)
    copy twins
  })
}

test "in any palette, dots of one color on a little sheet stand for one thing" {
  palette = each(ColorSupport.ansi16, :ansi256, :true_color)
  game = each(0..=maps.size)
  for scene in if game < maps.size { scenes.of_game(game) } else { on_every_ground() } {
    model = scene.model
    marks = Marks.on_terminal(drawn(scene.real, model.map.moon, palette), palette)
    for (left, is_front_up) in [(1, true), (14, false)] {
      var meanings = Map<Rgb, Text>()
      for y in 0..model.height {
        for x in 0..model.width {
          meant =
            meaning(model, (if is_front_up { x } else { model.width - 1 - x }, y), is_front_up)
          expect meanings.get_or_insert(scenes.as_seen(marks.dot(left + x, 28 + y)), meant) == meant
        }
      }
    }
  }
}
