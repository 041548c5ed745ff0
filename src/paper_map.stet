// One map of the game: its paper, where the traveler starts, and where the moon hangs.
import ./geometry { Line, Place }
import ./journey { Journey, Move }
import ./sheet { Sheet }

// The moon hangs over a place on the desk, and stays there whatever is done to the paper.
pub data Moon { place: Place, height: Size }

pub fn Moon.is_reached_by(self, traveler: Journey) -> Bool {
  // She is right below it, with at least that many layers under her. If the paper has been turned
  // over, its columns run the other way.
  spec hers = traveler.layout.poses[traveler.cell].place
  spec column = if traveler.surface is :top { hers.x } else { traveler.sheet.width - 1 - hers.x }
  spec layers = traveler.layout.poses.count(pose => pose.place == hers)
  claim result == (column == @place.x and hers.y == @place.y and layers >= @height)

  traveler.on_desk(traveler.place()) == @place and traveler.height() >= @height
}

pub data PaperMap {
  title: Text,
  hint: Text,
  drawing: Text,
  creases: List<Line>,
  start: Place,
  moon: Moon,
  max_layers: Size,
  punches: Size = 0,
  // One way to the moon, as the keys that a player would type.
  way_keys: Text,
}

// She is where the map starts her, on the front of flat, whole paper, with all of its punches.
pub spec fn is_start_of(traveler: Journey, map: PaperMap) -> Bool {
  traveler.layout.origin is none
    and traveler.layout.poses[traveler.cell].place == map.start
    and traveler.surface == :top
    and not traveler.holes.has(true)
    and traveler.punches_left == map.punches
}

pub fn PaperMap.begin(self) -> Journey {
  claim is_start_of(result, self)

  paper = Sheet.from_drawing(@drawing, @creases) catch e { panic("{@title} is misdrawn: {e}") }
  Journey.new(paper, @start, @max_layers, @punches)
}

pub fn PaperMap.way(self) -> List<Move> {
  @way_keys.bytes.map(letter => match letter {
    'w' => Move.walk(:north)
    's' => :walk(:south)
    'd' => :walk(:east)
    'a' => :walk(:west)
    '1'..='9' => :fold(letter - '1')
    'u' => :unfold
    'p' => :punch
    ' ' => :go_through
    else => panic("{@title} has an unknown move in its way")
  })
}
