// Where things are on the board, in the units of its SVG. The HTML panels are placed by the same
// numbers, so that each cable meets its letter.
import ./tangle { Panel, panel_count }

pub type Side = left | right

pub data Point { x: F64, y: F64 }

pub fn Point.toward(self, other: Point, share: F64) -> Point {
  Point { x: @x + (other.x - @x) * share, y: @y + (other.y - @y) * share }
}

pub fn Point.distance_to(self, other: Point) -> F64 {
  ((@x - other.x) * (@x - other.x) + (@y - other.y) * (@y - other.y)).sqrt()
}

pub data Layout {
  width: F64,
  row_height: F64,
  word_size: Int,
  // The distance from one letter to the next.
  pitch: F64,
  padding: F64,
  panel_height: F64,
  // The distance between cables that run side by side.
  lane_gap: F64,
  collar_width: F64,
}

pub fn Layout.wide(word_size: Int) -> Layout {
  Layout {
    width: 1080.0,
    row_height: 146.0,
    word_size,
    pitch: min(68.0, 270.0 / F64(word_size)),
    padding: 12.0,
    panel_height: 98.0,
    lane_gap: 6.0,
    collar_width: 22.0,
  }
}

pub fn Layout.narrow(word_size: Int) -> Layout {
  Layout {
    width: 380.0,
    row_height: 116.0,
    word_size,
    pitch: min(36.0, 130.0 / F64(word_size)),
    padding: 3.0,
    panel_height: 76.0,
    lane_gap: 4.0,
    collar_width: 8.0,
  }
}

pub fn Layout.height(self) -> F64 { @row_height * F64(panel_count) }

pub fn Layout.panel_width(self) -> F64 { @pitch * F64(@word_size) + 2.0 * @padding }

// A panel's top left corner.
pub fn Layout.corner(self, side: Side, panel: Panel) -> Point {
  Point {
    x: if side == :left { 0.0 } else { @width - @panel_width() },
    y: @row_height * F64(panel),
  }
}

// Where a cable plugs in, below its letter.
pub fn Layout.jack(self, side: Side, panel: Panel, place: Int) -> Point {
  corner = @corner(side, panel)
  Point {
    x: corner.x + @padding + @pitch * (F64(place) + 0.5),
    y: corner.y + @panel_height - 1.5 * @lane_gap,
  }
}

// A panel's cables all pass through one collar, which hides which of them joins which bundle.
pub fn Layout.collar(self, side: Side, panel: Panel) -> Point {
  x = @panel_width() + @collar_width / 2.0
  Point {
    x: if side == :left { x } else { @width - x },
    y: @row_height * F64(panel) + @panel_height + 3.2 * @lane_gap,
  }
}

pub fn Layout.collar_height(self) -> F64 { @lane_gap * (F64(@word_size) + 1.6) }

// A place in a collar, counted from the top. A bundle's middle may fall between two lanes.
pub fn Layout.lane(self, side: Side, panel: Panel, lane: F64) -> Point {
  collar = @collar(side, panel)
  Point { ..collar, y: collar.y + @lane_gap * (lane - F64(@word_size - 1) / 2.0) }
}

// The letter that's farthest from the collar takes the lowest lane, so that none cross.
pub fn Layout.lane_of(self, side: Side, panel: Panel, place: Int) -> Point {
  @lane(side, panel, F64(if side == :left { @word_size - 1 - place } else { place }))
}
