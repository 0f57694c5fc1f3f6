// A blend is an exact mix of the three base glazes. It's always written in terms of the bases, and
// never of a smaller triangle's corners, so zooming in has nothing to round.
import json { Json }

// How many parts make up a blend. This is 2^9 × 3^6 × 5 × 7, which every tile spacing that the page
// offers divides exactly.
pub const whole = 13_063_680

pub table Corner | letter: Str {
  a              | "A"
  b              | "B"
  c              | "C"
}

pub type Parts = Int where 0 <= it <= whole

pub data Blend { a: Parts, b: Parts, c: Parts } where a + b + c == whole
pub Blend is Json

pub fn Blend.parts_of(self, corner: Corner) -> Parts {
  match corner {
    :a => @a
    :b => @b
    :c => @c
  }
}

// Returns how many parts of one blend would have to be swapped to turn it into the other.
pub fn Blend.distance_to(self, other: Blend) -> Parts {
  claim result == max(@a - other.a, 0) + max(@b - other.b, 0) + max(@c - other.c, 0)
  claim (result == 0) == (self == other)

  max((@a - other.a).abs(), max((@b - other.b).abs(), (@c - other.c).abs()))
}
