// The traveler on her sheet of paper, and the rules for all that she does to it.
import ./geometry { Direction, Fold, Half, Place, Surface }
import ./layout { Layout, Side, is_exposed, is_folded, layers_at }
import ./outline { flap_falls_short, has_stayed_inside }
import ./rules
import ./sheet { Sheet, Terrain, is_bent_at, is_layout_of, lies_along }

// How many layers she can go up in one step. She can jump down any number.
pub const max_climb = 2

pub type Move = walk(Direction) | fold(crease: Size) | unfold | punch | go_through

pub type Refusal =
  | edge
  | blocked(Terrain)
  | too_steep(layers: Int)
  | no_such_crease
  | already_folded
  | would_cover
  | too_thick(layers: Int)
  | already_flat
  | no_punches_left
  | already_pierced
  | no_hole
  | hole_is_closed

pub type Journey {
  pub readonly sheet: Frozen<Sheet>,
  pub readonly max_layers: Size,
  pub readonly layout: Frozen<Layout>,
  // For each cell, whether it has been pierced.
  pub readonly holes: List<Bool>,
  pub readonly punches_left: Size,
  // The cell that she is drawn on.
  pub readonly cell: Size,
  // The surface that she is on. The paper is always turned so that this one faces the sky.
  pub readonly surface: Surface,
}
  // She is never covered.
  claim is_exposed(@layout.poses, @cell, @surface)
  claim is_layout_of(@layout, @sheet) and @holes.size == @layout.poses.size
  claim @terrain_showing(@cell).is_walkable
  // No stack is ever thicker than the paper takes.
  claim every pose in @layout.poses { layers_at(@layout.poses, pose.place) <= @max_layers }
  // Only what's inside the flat sheet's outline is drawn.
  claim has_stayed_inside(@layout, @sheet)
  claim every method { @sheet == old @sheet and @max_layers == old @max_layers }
  // Neither a step nor the paper itself ever lifts her more than two layers.
  claim every method { @height() <= (old self).height() + 2 }

pub fn Journey.new(take sheet: Sheet, start: Place, max_layers: Size, punches: Size) -> Journey {
  require max_layers >= 1  // The flat sheet is a layer.

  claim result.sheet == Frozen.of(sheet) and result.layout.origin is none
  claim result.max_layers == max_layers
  claim result.punches_left == punches and not result.holes.has(true)
  claim result.place() == start and result.surface == :top

  flat = Layout.flat(sheet.width, sheet.height)
  cell = flat.outermost(start, :top) else panic("she has to start on the sheet")
  if not sheet.terrain(cell, :front).is_walkable { panic("she has to start on open ground") }
  Journey {
    sheet: Frozen.of(sheet),
    max_layers,
    layout: Frozen.of(flat),
    holes: List.filled(flat.poses.size, false),
    punches_left: punches,
    cell,
    surface: :top,
  }
}

pub fn Journey.place(self) -> Place { @layout.poses[@cell].place }

// How many layers she stands on.
pub fn Journey.height(self) -> Size { @layout.thickness(@place()) }

// The side of a cell that faces the sky.
pub fn Journey.side_showing(self, cell: Size) -> Side { @layout.poses[cell].side_facing(@surface) }

pub fn Journey.terrain_showing(self, cell: Size) -> Terrain { @terrain(cell, @side_showing(cell)) }

pub fn Journey.terrain(self, cell: Size, side: Side) -> Terrain {
  if @holes[cell] { :hole } else { @sheet.terrain(cell, side) }
}

// Converts a place in the layout to where it is on the desk, or back.
pub fn Journey.on_desk(self, place: Place) -> Place { @sheet.turned_place(place, @surface) }

pub fn Journey.make(edit self, move: Move) {
  claim succeeds == rules.is_allowed(old self, move)
  claim if fails { self == old self }
  claim if fails Refusal(reason) { rules.is_refused_for(old self, move, reason) }
  claim if succeeds { rules.has_taken_effect(old self, move, self) }
  claim rules.changes_nothing_else(old self, move, self)

  // A pose's level overflows with 40 folds closed at once, but no map has more than four creases.
  claim never panics except [Layout.folded, geometry.Line.mirror]

  match move {
    :walk(direction) => @walk(direction)
    :fold(crease) => @fold(crease)
    :unfold => @unfold()
    :punch => @punch()
    :go_through => @go_through()
  }
}

// Steps onto whatever cell lies uppermost next to her, however far away it is on the flat sheet.
pub fn Journey.walk(edit self, direction: Direction) {
  claim if fails { self == old self }
  claim @layout == old @layout and @holes == old @holes and @surface == old @surface
  claim if succeeds {
    @on_desk(@place()) == @on_desk((old self).place()).neighbor(direction)
  }

  ahead = @on_desk(@on_desk(@place()).neighbor(direction))
  cell = @layout.outermost(ahead, @surface) else fail Refusal.edge
  terrain = @terrain_showing(cell)
  if not terrain.is_walkable { fail Refusal.blocked(terrain) }

  climb = @layout.thickness(ahead) - @height()
  if climb > max_climb { fail Refusal.too_steep(climb) }
  @cell = cell
}

// The fold that she would make at a crease: she pulls the far part over toward herself.
pub fn Journey.fold_at(self, crease: Size) -> Fold? {
  claim (result is none)
    == (crease >= @sheet.creases.size or is_bent_at(@layout, @sheet.creases[crease]))
  claim if result is some(fold) {
    lies_along(@layout, @sheet.creases[crease], fold.line)
      and not fold.lifts(@place())
      and fold.onto == @surface
  }

  if crease >= @sheet.creases.size { return none }
  line = try @sheet.open_crease(crease, @layout)
  flap: Half = if line.half_with(@place()) is :low { :high } else { :low }
  Fold { line, flap, onto: @surface }
}

pub fn Journey.fold(edit self, crease: Size) {
  claim if fails { self == old self }
  claim match (old self).fold_at(crease) {
    none => fails
    some(fold) => fails
      == (rules.would_cover_her(old self, fold.line)
        or rules.would_be_too_thick(old self, fold.line))
  }

  claim if succeeds {
    (old self).fold_at(crease) is some(fold) and is_folded((old @layout).poses, fold, @layout.poses)
  }

  claim @cell == old @cell and @surface == old @surface and @place() == (old self).place()
  claim @holes == old @holes

  if crease >= @sheet.creases.size { fail Refusal.no_such_crease }
  fold = @fold_at(crease) else fail Refusal.already_folded
  if @layout.outermost(fold.line.mirror(@place()), @surface) is not none {
    fail Refusal.would_cover
  }

  proof flap_falls_short(@layout, @sheet, fold, @cell)
  folded = @layout.folded(fold)
  proof layout.folding_joins_stacks(@layout.poses, fold, folded.poses)
  thickest = folded.thickest()
  if thickest > @max_layers { fail Refusal.too_thick(thickest) }
  @layout = Frozen.of(folded)
}

// Opens the last fold. If she is on its flap she goes with it, and the paper is turned over.
pub fn Journey.unfold(edit self) {
  claim if fails { self == old self }
  claim match (old @layout).origin {
    none => fails
    some(origin) => succeeds and @layout == origin.before
  }

  claim @cell == old @cell and @side_showing(@cell) == (old self).side_showing(@cell)
  claim @holes == old @holes

  origin = @layout.origin else fail Refusal.already_flat
  proof layout.folding_joins_stacks(origin.before.poses, origin.fold, @layout.poses)
  if origin.fold.lifts(origin.before.poses[@cell].place) { @surface = @surface.other() }
  @layout = origin.before
}

// Any fold can be unfolded, and that leaves everything as it was.
pub fn unfolding_undoes_folding(journey: Journey, crease: Size) -> Bool {
  claim succeeds and result

  var changed = copy journey
  changed.fold(crease) catch _ { return true }
  changed.unfold()
  changed == journey
}

// Pierces the whole stack that she stands on.
pub fn Journey.punch(edit self) {
  claim if fails { self == old self }
  claim succeeds == (old @punches_left > 0 and not (old self).is_pierced_through(@place()))
  claim if succeeds { @punches_left == old @punches_left - 1 }
  claim if succeeds {
    every cell, pose in @layout.poses {
      @holes[cell] == ((old @holes)[cell] or pose.place == @layout.poses[@cell].place)
    }
  }

  claim @layout == old @layout and @cell == old @cell and @surface == old @surface

  here = @place()
  if @is_pierced_through(here) { fail Refusal.already_pierced }
  if @punches_left == 0 { fail Refusal.no_punches_left }
  @punches_left -= 1
  @holes = List.filled_by(@holes.size, cell => @holes[cell] or @layout.poses[cell].place == here)
}

// Every layer at this place has a hole.
pub fn Journey.is_pierced_through(self, place: Place) -> Bool {
  every cell, pose in @layout.poses { pose.place != place or @holes[cell] }
}

// Takes her through the hole that she stands at, and turns the paper over.
pub fn Journey.go_through(edit self) {
  claim if fails { self == old self }
  claim succeeds == @is_pierced_through(@place())
  claim if succeeds { @surface != old @surface }
  claim @layout == old @layout and @holes == old @holes and @place() == (old self).place()

  if not @holes[@cell] { fail Refusal.no_hole }
  if not @is_pierced_through(@place()) { fail Refusal.hole_is_closed }
  @cell = @layout.outermost(@place(), @surface.other()) else panic("she stands on paper")
  @surface = @surface.other()
}
