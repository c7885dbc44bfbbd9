// Plays random games on random rigs.

import vectors { Vec3, vec3 }
import ../core/skeleton { Bone }
import ../core/transform { Transform }
import ./games { any_game, perform }

test "on any rig, a gesture changes only the bones in its mask, and only while it plays" (
  seed: u32,
) {
  game = any_game(seed)
  var gesturing = game.character(), plain = game.character(), now = 0
  var masked_until = List.filled(game.assets.bones.size, 0)
  for action in game.actions {
    perform(edit gesturing, action)
    match action {
      :play(number) => {
        gesture = game.assets.gestures[number]
        for bone in gesture.mask {
          masked_until[bone] = max(masked_until[bone], now + gesture.duration.ms())
        }
      }
      :tick(ms, _) => {
        perform(edit plain, action)
        now += ms
      }
    }

    (ours, theirs) = (gesturing.frame(), plain.frame())
    expect ours.footfalls == theirs.footfalls and ours.distance == theirs.distance
    expect ours.clip == theirs.clip
    for bone, until in masked_until { expect now < until or ours.pose[bone] == theirs.pose[bone] }
  }
}

// Scales, rotates and translates a point by a bone, and then by each of its ancestors.
fn in_model(point: Vec3<F32>, bone: Int, bones: [Bone], pose: [Transform]) -> Vec3<F32> {
  Transform { translation, rotation, scale } = pose[bone]
  scaled = vec3(point.x * scale.x, point.y * scale.y, point.z * scale.z)
  axis = vec3(rotation.x, rotation.y, rotation.z)
  moved = scaled + axis.cross(axis.cross(scaled) + scaled * rotation.w) * 2.0 + translation
  if bones[bone].parent is some(parent) { in_model(moved, parent, bones, pose) } else { moved }
}

test "on any rig, a bone's matrix moves a point as the bone and its ancestors do" (seed: u32) {
  game = any_game(seed)
  var character = game.character()
  for action in game.actions { perform(edit character, action) }

  var matrices = List.filled(game.assets.bones.size, Transform {}.matrix())
  character.model_pose(edit matrices)
  point = vec3<F32>(0.3, -0.5, 0.7)
  for bone, matrix in matrices {
    expected = in_model(point, bone, game.assets.bones, character.frame().pose)
    expect (matrix.transform_point(point) - expected).length() < 0.0001
  }
}
