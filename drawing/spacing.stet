// Finds a width at which no ribbon touches another, by measuring how near the bends come.

import ../arms { line_of, through }
import ../geometry/box_tree { Bounds, BoxTree }
import ../geometry/curves { Curve }
import ../geometry/plane { Point, Segment }
import ../geometry/near_equal { is_under }
import ./bends { Bends }
import ./layout { Layout }

// The width is at most this share of any line's room, which leaves space for the gaps.
const room_share = 0.55

// The width is at most this share of the distance between two ribbons' middles.
const distance_share = 0.75

// Ribbon is bound to be near the ribbon that it leads on to, or crosses. So two points don't count
// if the distance between them is at least this share of the way from one to the other by ribbon.
// It's a little under the sine of the least slant.
const direct_share = 0.38

// A gap is cut within about this many widths of its crossing, so the ribbon shouldn't turn by more
// than an eighth of a circle before then.
const straight_widths = 1.5

// A long bend is split into tracks of this many steps. One box around all of it would take in every
// ribbon that it goes around, however far away.
const steps_per_track = 8

// The gate at one end of a bend, and how far it is by ribbon from some point on that bend.
type Exit { gate: Int, distance: F64 }

// A stretch of a bend, as straight steps. `behind` is the bend's start and `ahead` is its end, and
// both are measured from the start of the track.
type Track { bend: Size, steps: List<Segment>, bounds: Bounds, behind: Exit, ahead: Exit }

pub fn fitting_width(layout: Layout, bends: Bends) -> F64 {
  // With no lines there's nothing to fit, and any width will do.
  least_room = layout.rooms.min() else return 1.0

  var tracks = List<Track>()
  for bend in 0..bends.paths.size { add_tracks(edit tracks, layout, bends, bend) }
  tree = BoxTree(tracks.map(track => track.bounds))
  var width = least_room * room_share
  for arm in 0..layout.corners.partners.size {
    if layout.framework.lines[line_of(arm)].kind == :crossing {
      width = min(width, straight_run(bends.leaving(layout.corners, arm)) / straight_widths)
    }
  }

  var nearest = width / distance_share
  for track in tracks {
    for other in tree.touching(track.bounds.grown(nearest)) {
      // A hairpin bend may touch itself. That only fills in its tip.
      if tracks[other].bend != track.bend {
        nearest = track.nearest_approach(tracks[other], nearest)
      }
    }
  }

  nearest * distance_share
}

// How far from its start a path has turned by an eighth of a circle.
fn straight_run(path: [Curve]) -> F64 {
  start = path[0].from
  heading = (path[0].first_control - start).normalize_or_zero()
  for step in curves.chords(path) {
    way = step.to - step.from
    if is_under(way.dot(heading), way.cross(heading).abs()) {
      return (step.middle() - start).length()
    }
  }

  F64.infinity()
}

fn add_tracks(edit tracks: List<Track>, layout: Layout, bends: Bends, bend: Size) {
  (arm, partner) = (2 * bend, layout.corners.partners[2 * bend])
  room = min(layout.rooms[line_of(arm)], layout.rooms[line_of(partner)])
  all_steps = curves.chords(bends.paths[bend], tolerance: room / 100.0)
  length = all_steps.sum(step => step.length())
  var along = 0.0
  for steps in all_steps.chunks(steps_per_track) {
    behind = Exit { gate: gate_number(layout, arm), distance: along }
    ahead = Exit { gate: gate_number(layout, partner), distance: length - along }
    var bounds = Bounds.of(steps[0])
    for step in steps {
      along += step.length()
      bounds = bounds.joined(Bounds.of(step))
    }

    tracks.push(Track { bend, steps, bounds, behind, ahead })
  }
}

// Arms that start at the same point have the same number.
fn gate_number(layout: Layout, arm: Size) -> Int {
  kind = layout.framework.lines[line_of(arm)].kind
  if kind == :crossing { 4 * line_of(arm) } else { min(arm, through(kind, arm)) }
}

// The least distance that counts from this track's points to the other track, or else the limit.
// Both of its ends are among the points, since a mirror swaps them.
fn Track.nearest_approach(self, other: Track, limit: F64) -> F64 {
  var nearest = @approach_from(@steps[0].from, 0.0, other, limit), along = 0.0
  for step in @steps {
    along += step.length()
    nearest = @approach_from(step.to, along, other, nearest)
  }

  nearest
}

// The same, for just the point that's this far along.
fn Track.approach_from(self, p: Point, along: F64, other: Track, limit: F64) -> F64 {
  if not other.bounds.grown(limit).touches(Bounds { low: p, high: p }) { return limit }

  var nearest = limit, other_along = 0.0
  for step in other.steps {
    distance = step.distance_to(p)
    is_next_to_it = step.from == p or step.to == p
    if distance < nearest and not is_next_to_it {
      way = @way_to(along, other, other_along + step.distance_along(p))
      if is_under(distance, direct_share * way) { nearest = distance }
    }

    other_along += step.length()
  }

  nearest
}

// How far it is by ribbon between two points, without going along any third bend.
fn Track.way_to(self, along: F64, other: Track, other_along: F64) -> F64 {
  var way = F64.infinity()
  for exit in @exits_from(along) {
    for other_exit in other.exits_from(other_along) {
      if exit.gate == other_exit.gate { way = min(way, exit.distance + other_exit.distance) }
    }
  }

  way
}

// The bend's two exits, measured from the point that's this far along the track.
fn Track.exits_from(self, along: F64) -> [Exit; 2] {
  [
    Exit { ..@behind, distance: @behind.distance + along },
    Exit { ..@ahead, distance: @ahead.distance - along },
  ]
}
