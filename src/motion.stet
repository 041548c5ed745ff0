// The pictures between one state of the paper and the next.
import math { pi }
import ./art { cell_columns, cell_rows }
import ./board { paper_picture }
import ./geometry { Line, Place, Surface }
import ./journey { Journey, Move }
import ./picture { Glyph, Picture }

pub const frame_time = 30ms

const turn_frames = 12

pub fn of_move(before: Journey, move: Move, after: Journey) -> List<Picture> {
  var frames = match move {
    :fold(_) => folding(before, after)
    :unfold => folding(after, before).reversed()
    :walk(_) | :punch | :go_through => List<Picture>()
  }

  if after.surface != before.surface { frames.append(turning_over(after, before.surface)) }
  frames
}

// The flap swings over its crease, and the more layers it makes, the longer that takes.
fn folding(open: Journey, closed: Journey) -> List<Picture> {
  origin = closed.layout.origin else panic("folded paper has a last fold")
  line = open.sheet.turned_line(origin.fold.line, closed.surface)
  (flat, folded) = (paper_picture(open, closed.surface), paper_picture(closed, closed.surface))
  count = 6 + 3 * closed.layout.thickest()

  // If the paper has been turned over since this fold was made, its flap closes out of sight.
  is_underneath = origin.fold.onto != closed.surface
  List.filled_by(count, frame => {
    tilt = tilt_at(frame, count)
    if is_underneath and tilt <= 0.0 { folded } else { half_folded(flat, folded, line, tilt) }
  })
}

// How wide something looks as it makes half a turn: from nearly 1, through 0, to nearly -1.
fn tilt_at(frame: Int, count: Int) -> F64 { (pi * F64(frame + 1) / F64(count + 1)).cos() }

// Which character of a flat picture shows at `at`, when it's tilted about `hinge`.
fn untilted(at: Int, hinge: Int, tilt: F64) -> Int? {
  (F64(hinge) + (F64(at - hinge) + 0.5) / tilt.abs()).floor().to_int()
}

fn tilted_glyph(source: Picture, column: Int, row: Int, hinge: Line, tilt: F64) -> Glyph? {
  glyph = try match hinge.axis {
    :x => source.get(try untilted(column, hinge.at, tilt), row)
    :y => source.get(column, try untilted(row, hinge.at, tilt))
  }

  glyph.shaded((45.0 * (1.0 - tilt.abs())).to_int_clamped(0, 100))
}

fn half_folded(flat: Picture, folded: Picture, line: Line, tilt: F64) -> Picture {
  hinge = Line { ..line, at: line.at * if line.axis is :x { cell_columns } else { cell_rows } }

  // The flap shows its old face as it rises, and its new one as it comes down.
  var frame = Picture.new(flat.columns, flat.rows), flap = Picture.new(flat.columns, flat.rows)
  for row in 0..flat.rows {
    for column in 0..flat.columns {
      glyph = flat.get(column, row) else continue
      landing = hinge.mirror(Place { x: column, y: row })
      if folded.get(column, row) is not none {
        frame.set(column, row, glyph)
      } else if tilt > 0.0 {
        flap.set(column, row, glyph)
      } else if folded.get(landing.x, landing.y) is some(landed) {
        flap.set(landing.x, landing.y, landed)
      }
    }
  }

  draw_tilted(edit frame, flap, hinge, tilt)
  frame
}

fn draw_tilted(edit frame: Picture, source: Picture, hinge: Line, tilt: F64) {
  for row in 0..frame.rows {
    for column in 0..frame.columns {
      if tilted_glyph(source, column, row, hinge, tilt) is some(glyph) {
        frame.set(column, row, glyph)
      }
    }
  }
}

// The paper turns like a page, starting with this surface up.
pub fn turning_over(traveler: Journey, up: Surface) -> List<Picture> {
  faces = [paper_picture(traveler, up), paper_picture(traveler, up.other())]
  middle = Line { axis: :x, at: faces[0].columns / 2 }
  List.filled_by(turn_frames, number => {
    tilt = tilt_at(number, turn_frames)
    face = faces[if tilt > 0.0 { 0 } else { 1 }]
    var frame = Picture.new(face.columns, face.rows)
    draw_tilted(edit frame, face, middle, tilt)
    frame
  })
}
