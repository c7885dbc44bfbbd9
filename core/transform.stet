// A bone's place relative to its parent, and how to mix several of them.

import vectors { Vec3, vec3 }
import extra/space

// A rotation. `w` is the real part.
pub data Quat { x: F32, y: F32, z: F32, w: F32 }

pub Quat is vector

pub fn Quat.dot(self, other: Quat) -> F32 {
  @x * other.x + @y * other.y + @z * other.z + @w * other.w
}

pub fn Quat.unit(self) -> Quat { self * (1.0 / @dot(self).sqrt()) }

// A straight line that a rotation follows at an even rate, before it's scaled to a length of 1.
pub data Chord { from: Quat, to: Quat }

pub fn Chord.at(self, fraction: F64) -> Quat { @from * F32(1.0 - fraction) + @to * F32(fraction) }

pub fn Chord.between(self, from: F64, to: F64) -> Chord { Chord { from: @at(from), to: @at(to) } }

// How a quaternion follows from the one that the same bone had on the tick before. q and -q are the
// same rotation, so this is what tells a turn of 10° from one of 350° the other way.
pub type Link =
  | kept     // It got here without a jump, however far it turned.
  | flipped  // Its negation did.
  | unknown

// The dot product of two rotations that are 60° apart.
const jump_limit: F32 = 0.866

// Whether two rotations are more than 60° apart by the shorter way. After such a jump, a fade has
// no side to keep. Both have to have a length of 1.
pub fn is_large_jump(from: Quat, to: Quat) -> Bool { from.dot(to).abs() < jump_limit }

// Scales, then rotates, and then translates.
pub data Transform {
  translation: Vec3<F32> = vec3(0.0, 0.0, 0.0),
  rotation: Quat = Quat { x: 0.0, y: 0.0, z: 0.0, w: 1.0 },
  scale: Vec3<F32> = vec3(1.0, 1.0, 1.0),
}

// A 4 by 4 matrix, stored one column after another.
pub type Matrix = space.Mat4<F32>

// Returns the transform with its rotation scaled to a length of 1, since assets are seldom exact.
// Returns none if a number isn't finite, or the rotation is zero.
pub fn Transform.normalized(self) -> Transform? {
  if not (@translation.is_finite() and @scale.is_finite()) { return none }
  unit = try vectors.vec4(@rotation.x, @rotation.y, @rotation.z, @rotation.w).normalize()
  Transform { ..self, rotation: Quat { x: unit.x, y: unit.y, z: unit.z, w: unit.w } }
}

pub fn Transform.matrix(self) -> Matrix {
  rotation = space.Quat { parts: [@rotation.x, @rotation.y, @rotation.z, @rotation.w] }
  space.Mat4.from_scale_rotation_translation(@scale, rotation, @translation)
}

// Returns the transform that's `fraction` of the way to `other`, by the shorter way around.
pub fn Transform.toward(self, other: Transform, fraction: F32) -> Transform {
  // q and -q are the same rotation, and the nearer one is the shorter way. The fraction has no part
  // in that choice, or rounding could change it partway between two that are half a turn apart.
  signed_fraction = if @rotation.dot(other.rotation) < 0.0 { -fraction } else { fraction }
  rest = 1.0 - fraction
  Transform {
    translation: @translation * rest + other.translation * fraction,
    rotation: (@rotation * rest + other.rotation * signed_fraction).unit(),
    scale: @scale * rest + other.scale * fraction,
  }
}

// As `toward`, but by the way that the rotations' signs give, even if it's the longer one.
pub fn Transform.toward_as_signed(self, other: Transform, fraction: F32) -> Transform {
  var mixed = @toward(other, fraction)
  sum = @rotation * (1.0 - fraction) + other.rotation * fraction

  // Rotations that are a whole turn apart cancel out halfway, and there's no such way.
  if sum.dot(sum) > 1e-12 { mixed.rotation = sum.unit() }
  mixed
}
