// Small assets that the tests share.

import vectors { vec3 }
import ./transform { Quat, Transform }

pub fn moved(x: F32) -> Transform { Transform { translation: vec3(x, 0.0, 0.0) } }

// A rotation about the z axis.
pub fn turned(degrees: F32) -> Transform {
  half = degrees.to_radians() / 2.0
  Transform { rotation: Quat { x: 0.0, y: 0.0, z: half.sin(), w: half.cos() } }
}

// Returns the angle of a rotation about the z axis, from 0 up to 360.
pub fn degrees_of(transform: Transform) -> F32 {
  (2.0 * transform.rotation.z.atan2(transform.rotation.w)).to_degrees().floor_mod(360.0)
}
