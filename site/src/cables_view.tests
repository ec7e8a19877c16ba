import test_tabs { BrowserTab, css, wait }
import ./page_helpers { open_office, trace_end, type_word }

with test_tabs

fn points_of(tab: BrowserTab, cable: Int) -> List<Point> {
  d = tab.attribute(css("#cable-{cable} .wire"), "d") else ""
  d[1..].words().list().map(pair => {
    (x, y) = pair.cut(',')
    Point { x: x.to_float() else -1.0, y: (y else "").to_float() else -1.0 }
  })
}

// Whether the part of a cable that's between the collars lies on one line.
fn is_straight(points: [Point]) -> Bool {
  middle = points[20..points.size - 20]
  var length = 0.0
  for at in 1..middle.size { length += middle[at - 1].distance_to(middle[at]) }
  length < middle[0].distance_to(middle[middle.size - 1]) + 1.0
}

test "a solved panel's cables leave their bundles, and comb themselves straight" {
  tab = open_office()
  type_word(tab, "chew")
  expect tab.count(css(".combed")) == 4 and tab.count(css(".bundle.to-0")) == 0
  expect tab.count(css(".bundle")) == 6 and not is_straight(points_of(tab, 4))
  wait(2s)
  expect [4, 5, 12].all(cable => is_straight(points_of(tab, cable)))
}

test "a traced cable takes the place of a strand in its own bundle" {
  tab = open_office()

  // The R and the N of RIND go to panel 3, and its I and its D to panel 4.
  (cable, to) = each((0, 2), (1, 3))
  strand = tab.attribute(css(".bundle.from-0.to-{to} .outline:first-child"), "d") else "none"
  trace_end(tab, css("#letter-{cable}"))
  traced = tab.attribute(css("#cable-{cable} .wire"), "d") else ""
  halfway = strand.words().list()[48]
  expect traced.words().list().has(halfway)
}

test "with reduced motion, the cables are straight at once" {
  set_time_limit(2m)

  tab = open_office()
  tab.set_reduced_motion(true)
  type_word(tab, "chew")
  wait(100ms)
  expect is_straight(points_of(tab, 4))
}

test "a combed cable runs from under its letter to under its socket" {
  set_time_limit(2m)

  tab = open_office()
  tab.resize(each(1280, 390), 800)
  type_word(tab, "chew")
  wait(2s)

  // Cable 12 takes the W of WEEP to the end of CHEW.
  plugs = tab.bounding_boxes(css("#cable-12 .plug"))
  points = points_of(tab, 12)
  board = tab.bounding_box(css(".cables"))
  scale = board.width / if board.width < 400.0 { 380.0 } else { 1080.0 }
  for end, target in ["#letter-12", "#socket-1-4"] {
    tile = tab.bounding_box(css(target))
    point = points[end * (points.size - 1)]
    expect (board.x + point.x * scale - tile.x - tile.width / 2.0).abs() < 2.0
    expect 0.0 < board.y + point.y * scale - tile.y - tile.height < 15.0
    expect (plugs[end].x + plugs[end].width / 2.0 - tile.x - tile.width / 2.0).abs() < 2.0
  }
}
