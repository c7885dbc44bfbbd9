import ./core/clip { Clip }
import ./core/samples { chain, sliding }

fn Character.xs(self) -> List<F32> { @frame().pose.map(bone => bone.translation.x) }

fn swaying() -> Clip {
  Clip { duration: 1s, tracks: [sliding(1, [(0, 0.0), (500, 4.0)])] }
}

fn swaying_rig() -> Rig { Rig.new(Assets { bones: chain(2), clips: [swaying()] }) }

test "a clip loops, and a bone without a track stays at rest" {
  var character = Character.new(swaying_rig(), 0)
  expect character.xs() == [-1.0, 0.0]
  character.tick(250ms)
  expect character.xs() == [-1.0, 2.0]
  character.tick(3250ms)
  expect character.xs() == [-1.0, 4.0]
}

test "the model pose has one matrix for each bone" {
  var character = Character.new(swaying_rig(), 0), matrices = List.filled(3, Transform {}.matrix())
  character.tick(500ms)
  expect character.model_pose(edit matrices) fails :wrong_size
  character.model_pose(edit matrices[..2])
  expect matrices[1].columns[3] == [3.0, 0.0, 0.0, 1.0]
}

test "a bad clip is named by its position" {
  assets = Assets {
    bones: chain(2),
    clips: [swaying(), Clip { ..swaying(), duration: each(0s, -1s) }],
  }

  problem = BadRig { part: :clip, index: 1, fault: :no_duration }
  expect Rig.new(assets) fails BadRig { part: :clip, index: 1, fault: :no_duration }
  expect explain_bad_rig(problem) == "clip 1 has a duration that isn't above zero"
}

test "a character can't start in a clip that doesn't exist, or go back in time" {
  expect Character.new(swaying_rig(), each(-1, 1)) fails :unknown_clip
  var character = Character.new(swaying_rig(), 0)
  expect character.tick(-1us) fails :negative_time
}
