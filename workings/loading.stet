// How a vector gets into the registers, to be turned or measured.

part of cordic

// A vector's image in the first eighth, and the scale that makes that fill the registers. An answer
// goes back out by the same scale and mirrors.
type Loaded { folded: Folded, scale: Scale }
  claim @scale.fits(@folded.x)

inline fn Cordic.load(self, vector: Vector) -> Loaded {
  folded = octant.fold_vector(vector)
  Loaded { folded, scale: Scale.new(folded.x, @plan.width) }
}

// The coordinates that the registers start with.
inline fn Loaded.start(self) -> Vector {
  Vector { x: @scale.load_magnitude(@folded.x), y: @scale.load_magnitude(@folded.y) }
}
