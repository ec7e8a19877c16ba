// The shapes of the cables. The knot depends only on the bundles' sizes, so it gives nothing away.
import math { pi, tau }
import random { Rng }
import ./game { Socket }
import ./layout { Layout, Point, Side }
import ./tangle { Panel, Tangle, panel_count }

pub type Curve = List<Point>

pub data Bundle {
  from: Panel,
  to: Panel,
  // A curve for each of its cables, from one collar to the other.
  strands: List<Curve>,
  spine: Curve,
  // Which of the spine's points the tag with its size hangs on.
  tag_at: Int = 0,
}

const spine_steps = 96
const tail_steps = 14

// The same seed always gives the same knot.
pub fn tie_bundles(tangle: Tangle, layout: Layout, seed: Int) -> List<Bundle> {
  var rng = random.new(seed), bundles = List<Bundle>()
  for from in 0..panel_count {
    for to in 0..panel_count {
      size = Int(tangle.bundles[from][to])
      if size == 0 { continue }
      middle = F64(size - 1) / 2.0
      lanes_above_start = tangle.bundles[from][..to].sum(count => Int(count))
      lanes_above_end = tangle.bundles[..from].sum(row => Int(row[to]))
      spine = smoothest_wander(
        edit rng,
        layout,
        layout.lane(:left, from, F64(lanes_above_start) + middle),
        layout.lane(:right, to, F64(lanes_above_end) + middle),
      )

      strands =
        List.filled_by(size, strand => beside(spine, layout.lane_gap * (F64(strand) - middle)))
      bundles.push(Bundle { from, to, strands, spine })
    }
  }

  rng.shuffle(edit bundles)
  hang_tags(edit bundles)
  bundles
}

// A random curve often has a kink that no real cable would, so this keeps the best of several.
fn smoothest_wander(edit rng: Rng, layout: Layout, start: Point, end: Point) -> Curve {
  var best = wander(edit rng, layout, start, end)
  for _ in 0..16 {
    curve = wander(edit rng, layout, start, end)
    if sharpest_bend(curve) < sharpest_bend(best) { best = curve }
  }

  best
}

fn sharpest_bend(curve: [Point]) -> F64 {
  var sharpest = 0.0
  for at in 1..curve.size - 1 {
    (before, here, after) = (curve[at - 1], curve[at], curve[at + 1])
    turn = (here.x - before.x) * (after.y - here.y) - (here.y - before.y) * (after.x - here.x)
    sides = before.distance_to(here) * here.distance_to(after) * before.distance_to(after)
    sharpest = max(sharpest, turn.abs() / max(sides, 0.001))
  }

  sharpest
}

// A curve that leaves and arrives level, and on its way is drawn to the middle and turns loops.
fn wander(edit rng: Rng, layout: Layout, start: Point, end: Point) -> Curve {
  span = end.x - start.x
  turns = (1.8 + 0.8 * rng.float()) * if rng.chance(0.5) { 1.0 } else { -1.0 }
  phase = tau * rng.float()
  loop_width = span * (0.15 + 0.09 * rng.float())
  loop_height = min(span, 2.8 * layout.row_height) * (0.13 + 0.06 * rng.float())
  knot_y = layout.height() * (0.12 + 0.6 * rng.float())

  List.filled_by(spine_steps + 1, step => {
    along = F64(step) / F64(spine_steps)
    freedom = (pi * along).sin() * (pi * along).sin()
    angle = phase + tau * turns * along
    y = start.y + (end.y - start.y) * along * along * (3.0 - 2.0 * along)
    Point {
      x: start.x + span * along + freedom * loop_width * angle.cos(),
      y: y + freedom * (0.5 * (knot_y - y) + loop_height * angle.sin()),
    }
  })
}

// The way that a curve is heading at one of its points, in radians.
pub fn heading(curve: [Point], at: Int) -> F64 {
  (before, after) = (curve[max(at - 1, 0)], curve[min(at + 1, curve.size - 1)])
  (after.y - before.y).atan2(after.x - before.x)
}

fn beside(curve: [Point], offset: F64) -> Curve {
  List.filled_by(curve.size, at => {
    angle = heading(curve, at)
    Point { x: curve[at].x - offset * angle.sin(), y: curve[at].y + offset * angle.cos() }
  })
}

// Hangs each tag where its bundle is clearest of the others, so that it's plain which one it's on.
fn hang_tags(edit bundles: List<Bundle>) {
  for index in 0..bundles.size {
    var most_room = -1.0
    for at in spine_steps / 8..spine_steps * 7 / 8 by 2 {
      room = room_around(bundles, index, bundles[index].spine[at])
      if room > most_room {
        most_room = room
        bundles[index].tag_at = at
      }
    }
  }
}

fn room_around(bundles: [Bundle], own_index: Int, spot: Point) -> F64 {
  var room = 1000.0
  for index, other in bundles {
    if index == own_index { continue }
    for point in other.spine { room = min(room, spot.distance_to(point)) }

    // A tag needs twice the room from another tag that it does from a bare cable.
    if index < own_index {
      room = min(room, spot.distance_to(other.spine[other.tag_at]) / 2.0)
    }
  }

  room
}

// The piece of a cable between a jack and its panel's collar. The tails all meet at one point,
// since side by side they would seem to line up with the bundles.
pub fn tail(layout: Layout, side: Side, panel: Panel, place: Int) -> Curve {
  jack = layout.jack(side, panel, place)
  lane = layout.collar(side, panel)
  sag = (lane.x - jack.x).abs() * 0.12 - layout.lane_gap
  below = Point { x: jack.x, y: lane.y + sag }
  List.filled_by(tail_steps + 1, step => {
    along = F64(step) / F64(tail_steps)
    bezier(jack, below, Point { x: jack.x + (lane.x - jack.x) * 0.4, y: below.y }, lane, along)
  })
}

// A whole cable as it lies in the tangle, following one of its bundle's strands.
pub fn tangled(layout: Layout, from: Panel, place: Int, strand: Curve, socket: Socket) -> Curve {
  tail(layout, :left, from, place)
    + strand
    + tail(layout, :right, socket.panel, socket.place).reversed()
}

// The same cable once it's combed. It has as many points, so that one can ease into the other.
pub fn combed(layout: Layout, from: Panel, place: Int, socket: Socket) -> Curve {
  start = layout.lane_of(:left, from, place)
  end = layout.lane_of(:right, socket.panel, socket.place)
  past_start = Point { ..start, x: start.x + layout.collar_width }
  before_end = Point { ..end, x: end.x - layout.collar_width }
  middle = List.filled_by(
    spine_steps + 1,
    step => past_start.toward(before_end, F64(step) / F64(spine_steps)),
  )
  neat_tail(layout, :left, from, place)
    + middle
    + neat_tail(layout, :right, socket.panel, socket.place).reversed()
}

// It drops to its own lane, turns a tight corner and runs level.
fn neat_tail(layout: Layout, side: Side, panel: Panel, place: Int) -> Curve {
  jack = layout.jack(side, panel, place)
  lane = layout.lane_of(side, panel, place)
  corner = Point { x: jack.x, y: lane.y }
  List.filled_by(
    tail_steps + 1,
    step => bezier(jack, corner, corner, lane, F64(step) / F64(tail_steps)),
  )
}

// A cable that's part way through being combed. It overshoots a little, like a plucked string.
pub fn being_combed(tangled: [Point], combed: [Point], progress: F64) -> Curve {
  pull = progress * progress * (3.0 - 2.0 * progress)
  slack = (1.0 - pull) * (1.5 * pi * pull * pull).cos()
  List.filled_by(combed.size, at => combed[at].toward(tangled[at], slack))
}

fn bezier(a: Point, b: Point, c: Point, d: Point, along: F64) -> Point {
  middle = b.toward(c, along)
  first = a.toward(b, along).toward(middle, along)
  first.toward(middle.toward(c.toward(d, along), along), along)
}

// The curve as an SVG path's `d`.
pub fn path(curve: [Point]) -> Text {
  "M" + curve.map(point => "{point.x.to_fixed(1)},{point.y.to_fixed(1)}").join(" ")
}
