// Small assets that the tests share.

import vectors { vec3, vec4 }
import ./transition { Transition }
import ./clip { Clip }
import ./events { CueMarker }
import ./gait { FootfallMarker }
import ./gesture { Gesture }
import ./ladder { Blend, BlendPoint }
import ./library { Assets }
import ./skeleton { Bone }
import ./track { Key, Track }
import ./transform { Quat, Transform }

pub fn moved(x: F32) -> Transform { Transform { translation: vec3(x, 0.0, 0.0) } }

// A rotation about the z axis.
pub fn turned(degrees: F32) -> Transform {
  half = degrees.to_radians() / 2.0
  Transform { rotation: Quat { x: 0.0, y: 0.0, z: half.sin(), w: half.cos() } }
}

// Returns the angle of a rotation about the z axis, from 0 up to 360.
pub fn degrees_of(transform: Transform) -> F32 {
  (2.0 * transform.rotation.z.atan2(transform.rotation.w)).to_degrees().floor_mod(360.0)
}

// Returns the angle between two rotations, by the shorter way around.
pub fn degrees_between(a: Transform, b: Transform) -> F32 {
  p = vec4(a.rotation.x, a.rotation.y, a.rotation.z, a.rotation.w)
  q = vec4(b.rotation.x, b.rotation.y, b.rotation.z, b.rotation.w)
  chord = min((p - q).length(), (p + q).length())
  (4.0 * (chord / 2.0).asin()).to_degrees()
}

// A track that turns a bone about z, given as pairs of milliseconds and degrees.
pub fn turning(bone: Int, keys: [(Int, F32)]) -> Track {
  Track {
    bone,
    keys: keys.map(((ms, degrees)) => Key { at: ms * 1ms, transform: turned(degrees) }),
  }
}

// A track that moves a bone along x, given as pairs of milliseconds and positions.
pub fn sliding(bone: Int, keys: [(Int, F32)]) -> Track {
  Track { bone, keys: keys.map(((ms, x)) => Key { at: ms * 1ms, transform: moved(x) }) }
}

// Bones that each hang from the one before, and rest at x = -1.
pub fn chain(size: Size) -> List<Bone> {
  List.filled_by(size, bone => Bone {
    parent: if bone == 0 { none } else { bone - 1 },
    rest: moved(-1.0),
  })
}

// Transitions by which a speed of n fades any clip to clip n.
pub fn fades_by_speed(clip_count: Size, fade: Duration) -> List<Transition> {
  List.filled_by(clip_count, to => Transition {
    from: none,
    to,
    min_speed: F32(to),
    max_speed: F32(to + 1),
    fade,
  })
}

pub fn left(ms: Int) -> FootfallMarker { FootfallMarker { at: ms * 1ms, foot: :left } }
pub fn right(ms: Int) -> FootfallMarker { FootfallMarker { at: ms * 1ms, foot: :right } }

// The walker's clips.
pub const idle = 0
pub const walk = 1
pub const run = 2

// The walker's bones. In each gait, `legs` is at 1 as the left foot lands, and -1 as the right
// does. `badge` is at ten times the clip's number, so it shows the mix.
pub const legs = 0
pub const badge = 1
pub const arm = 2

// The walker's gestures. Both have a track for every bone, and a mask of just the arm.
pub const wave = 0
pub const point = 1

fn holding(x: F32, duration: Duration) -> Gesture {
  tracks = [legs, badge, arm].map(bone => sliding(bone, [(0, x)]))
  Gesture { duration, tracks, mask: [arm], fade_in: 100ms, fade_out: 100ms }
}

// The walk has two steps of 0.5 m. The run has four of 1 m, and starts between two footfalls, with
// the right foot next.
pub fn walker_assets() -> Assets {
  clips: List<Clip> = [
    Clip {
      duration: 2s,
      tracks: [sliding(legs, [(0, 0.0), (1000, 0.5)]), sliding(badge, [(0, 0.0)])],
    },
    Clip {
      duration: 1s,
      tracks: [sliding(legs, [(0, 1.0), (500, -1.0)]), sliding(badge, [(0, 10.0)])],
      footfalls: [left(0), right(500)],
      distance: 1.0,
    },
    Clip {
      duration: 1200ms,
      tracks: [
        sliding(legs, [(100, -1.0), (400, 1.0), (700, -1.0), (1000, 1.0)]),
        sliding(badge, [(0, 20.0)]),
      ],
      footfalls: [right(100), left(400), right(700), left(1000)],
      distance: 4.0,
    },
  ]

  transitions: List<Transition> = [
    Transition { from: none, to: walk, min_speed: 0.1, fade: 400ms },
    Transition { from: none, to: run, min_speed: 2.5, priority: 1, fade: 800ms },
    Transition { from: none, to: idle, max_speed: 0.1, fade: 200ms },
  ]

  Assets { bones: chain(3), clips, transitions, gestures: [holding(7.0, 2s), holding(3.0, 500ms)] }
}

// A blend, given as pairs of clips and speeds.
pub fn blend_of(points: [(Int, F32)], acceleration: F32 = 4.0) -> Blend {
  Blend { acceleration, points: points.map(((clip, speed)) => BlendPoint { clip, speed }) }
}

// The pacer's blend.
pub const moving = 3

// The pacer has one bone, clips that are numbered as the walker's are, and a blend of all three.
// Its walk has steps of 0.7 m, and its run of 1.4 m.
pub fn pacer_assets() -> Assets {
  clips: List<Clip> = [
    Clip { duration: 2s, tracks: [] },
    Clip {
      duration: 1s,
      tracks: [turning(0, [(0, 40.0), (500, -40.0)])],
      footfalls: [left(0), right(500)],
      distance: 1.4,
      cues: [CueMarker { at: 200ms, id: 7 }],
    },
    Clip {
      duration: 700ms,
      tracks: [turning(0, [(0, 160.0)])],
      footfalls: [left(0), right(350)],
      distance: 2.8,
      cues: [CueMarker { at: 210ms, id: 7 }],
    },
  ]

  Assets { bones: chain(1), clips, blends: [blend_of([(idle, 0.0), (walk, 1.4), (run, 4.0)])] }
}
