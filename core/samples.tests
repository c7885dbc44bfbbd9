// Small assets that the tests share.

import vectors { vec3 }
import ./gait { FootfallMarker }
import ./skeleton { Bone }
import ./track { Key, Track }
import ./transform { Quat, Transform }

pub fn moved(x: F32) -> Transform { Transform { translation: vec3(x, 0.0, 0.0) } }

// A rotation about the z axis.
pub fn turned(degrees: F32) -> Transform {
  half = degrees.to_radians() / 2.0
  Transform { rotation: Quat { x: 0.0, y: 0.0, z: half.sin(), w: half.cos() } }
}

// Returns the angle of a rotation about the z axis, from 0 up to 360.
pub fn degrees_of(transform: Transform) -> F32 {
  (2.0 * transform.rotation.z.atan2(transform.rotation.w)).to_degrees().floor_mod(360.0)
}

// A track that moves a bone along x, given as pairs of milliseconds and positions.
pub fn sliding(bone: Int, keys: [(Int, F32)]) -> Track {
  Track { bone, keys: keys.map(((ms, x)) => Key { at: ms * 1ms, transform: moved(x) }) }
}

// Bones that each hang from the one before, and rest at x = -1.
pub fn chain(size: Size) -> List<Bone> {
  List.filled_by(size, bone => Bone {
    parent: if bone == 0 { none } else { bone - 1 },
    rest: moved(-1.0),
  })
}

pub fn left(ms: Int) -> FootfallMarker { FootfallMarker { at: ms * 1ms, foot: :left } }
pub fn right(ms: Int) -> FootfallMarker { FootfallMarker { at: ms * 1ms, foot: :right } }
