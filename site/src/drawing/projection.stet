// Turns solids into flat faces, as seen from above and a little to the right. In space, x runs
// along a solid's front, y comes toward the reader, and z is up.

pub data Point { x: F64, y: F64 }

pub fn project(x: F64, y: F64, z: F64) -> Point {
  Point { x: 0.95 * x - 0.6 * y, y: 0.2 * x + 0.42 * y - z }
}

pub fn Point.moved(self, x: F64, y: F64) -> Point { Point { x: @x + x, y: @y + y } }

pub fn Point.toward(self, other: Point, share: F64) -> Point {
  @moved((other.x - @x) * share, (other.y - @y) * share)
}

// As SVG writes it.
pub fn Point.pair(self) -> Text { "{@x.to_fixed(1)},{@y.to_fixed(1)}" }

pub fn outline(corners: [Point]) -> Text { corners.map(corner => corner.pair()).join(" ") }

// The outline of an arrowhead at `tip`, for a line that arrives from `tail`.
pub fn arrowhead(tail: Point, tip: Point, size: F64) -> Text {
  (run, rise) = (tip.x - tail.x, tip.y - tail.y)
  scale = size / (run * run + rise * rise).sqrt()
  base = tip.toward(tail, scale)
  (across, down) = (-rise * scale * 0.38, run * scale * 0.38)
  outline([tip, base.moved(across, down), base.moved(-across, -down)])
}

pub type Shade = top | front | side | dark | accent
pub data Face { outline: Text, shade: Shade }

fn face(corners: [(Int, Int, Int)], shade: Shade) -> Face {
  Face { outline: outline(corners.map(((x, y, z)) => project(F64(x), F64(y), F64(z)))), shade }
}

// Where a solid starts and ends along one axis.
pub type Span = (Int, Int)

pub fn upright(x: Span, y: Int, z: Span, shade: Shade) -> List<Face> {
  [face([(x.0, y, z.0), (x.1, y, z.0), (x.1, y, z.1), (x.0, y, z.1)], shade)]
}

pub fn flat(x: Span, y: Span, z: Int, shade: Shade) -> List<Face> {
  [face([(x.0, y.0, z), (x.1, y.0, z), (x.1, y.1, z), (x.0, y.1, z)], shade)]
}

pub fn block(x: Span, y: Span, z: Span) -> List<Face> {
  side = face([(x.1, y.0, z.0), (x.1, y.1, z.0), (x.1, y.1, z.1), (x.1, y.0, z.1)], :side)
  upright(x, y.1, z, :front) + [side] + flat(x, y, z.1, :top)
}

// An upright oval, which is a circle unless it's squeezed from the sides.
pub fn dial(x: Int, y: Int, z: Int, radius: F64, shade: Shade, squeeze: F64 = 1.0) -> List<Face> {
  corners = List.filled_by(24, step => {
    angle = F64(step) / 24.0 * full_turn
    project(F64(x) + radius * squeeze * angle.cos(), F64(y), F64(z) + radius * angle.sin())
  })

  [Face { outline: outline(corners), shade }]
}

pub const full_turn = 6.283185307179586

expect arrowhead(Point { x: 0.0, y: 0.0 }, Point { x: 50.0, y: 0.0 }, 10.0)
  == "50.0,0.0 40.0,3.8 40.0,-3.8"
