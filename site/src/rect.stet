// Rectangles of whole pixels. The origin is a sheet's top left corner.

// This is the largest texture that common graphics cards take.
pub const max_side = 16_384

pub type Side = Int where 1 <= it <= max_side, "Use a whole number from 1 to 16,384."
pub type Coordinate = Int where 0 <= it <= max_side

// The right and bottom edges are just past the last pixel, so neighbors share an edge.
pub data Rect { left: Coordinate, top: Coordinate, right: Coordinate, bottom: Coordinate }
  where left < right and top < bottom

pub fn Rect.sized(width: Side, height: Side) -> Rect {
  Rect { left: 0, top: 0, right: width, bottom: height }
}

pub fn Rect.width(self) -> Side { @right - @left }

pub fn Rect.height(self) -> Side { @bottom - @top }

pub fn Rect.area(self) -> Int { @width() * @height() }

pub fn Rect.contains(self, inner: Rect) -> Bool {
  @left <= inner.left and inner.right <= @right and @top <= inner.top and inner.bottom <= @bottom
}

pub fn Rect.overlaps(self, other: Rect) -> Bool {
  @left < other.right and other.left < @right and @top < other.bottom and other.top < @bottom
}

// Whether they overlap, or meet at an edge or a corner.
pub fn Rect.meets(self, other: Rect) -> Bool {
  @left <= other.right and other.left <= @right and @top <= other.bottom and other.top <= @bottom
}

spec fn has_pixel(rect: Rect, x: Int, y: Int) -> Bool {
  rect.left <= x < rect.right and rect.top <= y < rect.bottom
}

// Every other claim is written with `contains` and `overlaps`, so this ties them to pixels.
pub proof fn agrees_with_pixels(a: Rect, b: Rect, x: Int, y: Int) {
  claim if has_pixel(a, x, y) and has_pixel(b, x, y) { a.overlaps(b) }
  claim if a.overlaps(b) {
    every rect in [a, b] { has_pixel(rect, max(a.left, b.left), max(a.top, b.top)) }
  }

  claim if a.contains(b) and has_pixel(b, x, y) { has_pixel(a, x, y) }
  claim a.contains(b) == (has_pixel(a, b.left, b.top) and has_pixel(a, b.right - 1, b.bottom - 1))
}
