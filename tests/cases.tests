// Fixed cases in which several rules meet, such as the order of tied cues and of errors.

import vectors { vec3 }
import ../blend { Character, Rig, explain_bad_rig, explain_refusal }
import ../core/clip { Clip }
import ../core/events { CueMarker }
import ../core/gesture { Gesture }
import ../core/library { Assets }
import ../core/samples { blend_of, idle, moved, pacer_assets, run, sliding, turning, walk }
import ../core/skeleton { Bone }
import ../core/transform { Transform }
import ../core/transition { Transition }
import ./watching { go, lands_at, sounds_at }

// The pacer's clips, with no tracks, cues or blend, and one bone that rests at the origin.
fn bare(transitions: [Transition] = []) -> Assets {
  Assets {
    bones: [Bone { parent: none, rest: Transform {} }],
    clips: pacer_assets().clips.map(clip => Clip { ..clip, tracks: [], cues: [] }),
    transitions,
  }
}

fn starting(state: Int, assets: Assets) -> Character { Character.new(Rig.new(assets), state) }

fn cues_at(at: Duration, ids: [Int]) -> List<CueMarker> { ids.map(id => CueMarker { at, id }) }

test "tied cues come from the clip by id, and then from each play in turn, as they're listed" {
  var assets = bare()
  assets.clips[idle].cues = cues_at(300ms, [9, 8, 9])
  assets.gestures = [
    Gesture { duration: 1s, tracks: [], mask: [], cues: cues_at(300ms, [5, 3, 5]) },
    Gesture { duration: 1s, tracks: [], mask: [], cues: cues_at(300ms, [6]) },
  ]

  var character = starting(idle, assets)
  character.play(1)
  character.play(0)
  cues = go(edit character, 500, 1.4, each(1ms, 500ms)).cues
  expect cues.map(cue => cue.id) == [8, 9, 6, 5, 3, 5] and cues.all(cue => cue.after == 300ms)
}

test "a tick takes just one transition, however long it is" {
  assets = bare([
    Transition { from: idle, to: walk, min_speed: 1.0, fade: 200ms },
    Transition { from: walk, to: run, min_speed: 3.0, priority: 1, fade: 200ms },
  ])

  var character = starting(idle, assets)
  character.tick(1s, 4.0)
  expect character.frame().clip == walk and character.weight(walk) == 1.0
  expect character.frame().distance.is_near(3.6, 0.001)
  character.tick(100ms, 4.0)
  expect character.frame().clip == run and character.frame().distance.is_near(0.4, 0.001)
  expect [walk, run].all(gait => character.weight(gait).is_near(0.5, 0.001))
}

test "after a halt, the stride resumes where it left off, even in another gait" {
  assets = bare([
    Transition { from: walk, to: idle, max_speed: 1.0, fade: 0s },
    Transition { from: idle, to: run, min_speed: 1.0, fade: 0s },
  ])

  var character = starting(walk, assets)
  walking = go(edit character, 800, 1.4)
  expect lands_at(walking, [500.0]) and walking.footfalls[0].foot == :right
  expect go(edit character, 1000, 0.0).footfalls.is_empty()
  running = go(edit character, 600, 4.0)
  expect lands_at(running, [140.0, 490.0])
  expect running.footfalls[0].foot == :left and running.footfalls[1].foot == :right
}

// The character is in one blend, and a speed of 2 or more fades it to another.
fn between_blends() -> Character {
  (first, second) = (3, 4)
  var assets = bare([
    Transition { from: walk, to: first, max_speed: 1.5, fade: 0s },
    Transition { from: first, to: second, min_speed: 2.0, fade: 1s },
  ])

  assets.clips[walk].cues = cues_at(200ms, [7])
  assets.clips[run].cues = cues_at(210ms, [7])
  assets.blends = pacer_assets().blends + [blend_of([(walk, 1.0), (run, 5.0)])]
  var character = starting(walk, assets)
  character.tick(1ms, 1.4)
  character
}

test "two blends that have the same leader report its cue once" {
  var character = between_blends()
  events = go(edit character, 500, 2.9)
  expect [3, 4].all(blend => character.weight(blend).is_near(0.5, 0.001))
  expect character.weight(run).is_near(0.526, 0.001) and events.distance.is_near(1.45, 0.001)
  expect lands_at(events, [299.0]) and events.footfalls[0].foot == :right
  expect sounds_at(events, [(walk, 105.0)])
}

test "two blends that have different leaders report the cues of both" {
  var character = between_blends()
  events = go(edit character, 500, 3.5)
  expect [3, 4].all(blend => character.weight(blend).is_near(0.5, 0.001))
  expect character.weight(run).is_near(0.697, 0.001) and events.distance.is_near(1.75, 0.001)
  expect lands_at(events, [243.0]) and events.footfalls[0].foot == :right
  expect sounds_at(events, [(walk, 87.0), (run, 135.0)])
}

test "a masked bone's child keeps its local pose, and is carried along in the model" {
  var assets = bare()
  assets.bones.push(Bone { parent: 0, rest: moved(1.0) })
  assets.gestures.push(Gesture {
    duration: 1s,
    tracks: [turning(0, [(0, 90.0)]), sliding(1, [(0, 5.0)])],
    mask: [0],
  })

  var character = starting(idle, assets), matrices = List.filled(2, Transform {}.matrix())
  character.play(0)
  _ = go(edit character, 100, 1.4)
  character.model_pose(edit matrices)
  expect character.frame().pose[1] == moved(1.0)
  position = matrices[1].transform_point(vec3(0.0, 0.0, 0.0))
  expect (position - vec3<F32>(0.0, 1.0, 0.0)).length() < 0.001
}

test "the shortest gait decides whether a tick is too far, even if it's never played" {
  var assets = bare()
  assets.clips.push(Clip { ..assets.clips[walk], distance: 0.001 })
  var character = starting(idle, assets)
  expect character.tick(1s, 49.0) succeeds
  expect character.tick(1s, 51.0) fails :too_far
}

test "the shortest loop with cues decides whether a tick is too far, even if it's never played" {
  var assets = bare()
  assets.clips.push(Clip { duration: 10us, tracks: [], cues: cues_at(0s, [1]) })
  var character = starting(walk, assets)
  expect character.tick(1s, 1.4) succeeds
  expect character.tick(1s + 1us, 1.4) fails :too_far
}

fn error_of(assets: Assets) -> Text? {
  _ = Rig.new(assets) catch problem { return explain_bad_rig(problem) }
  none
}

test "a rig's faults are named in the order of bones, clips, blends, transitions and gestures" {
  var assets = bare([Transition { from: none, to: walk, fade: -1us }])
  assets.bones[0].parent = 1
  assets.clips[run].duration = 0s
  assets.blends.push(blend_of([(walk, 1.4), (run, 4.0)], 0.0))
  assets.gestures.push(Gesture { duration: 1s, tracks: [], mask: [1] })

  expect error_of(assets) == "bone 0 names a bone that doesn't exist"
  assets.bones[0].parent = none
  expect error_of(assets) == "clip 2 has a duration that isn't above zero"
  assets.clips[run].duration = 700ms
  expect error_of(assets) == "blend 0 needs a finite acceleration above zero"
  assets.blends[0].acceleration = 4.0
  expect error_of(assets) == "transition 0 has a negative fade"
  assets.transitions[0].fade = 0s
  expect error_of(assets) == "gesture 0 names a bone that doesn't exist"
  assets.gestures[0].mask = [0]
  expect error_of(assets) is none
}

test "a call with two bad arguments is refused for the first" {
  var character = starting(idle, bare())
  expect character.tick(-1us, -1.0) fails :negative_time
  expect explain_refusal(:negative_time) == "the elapsed time is negative"
  expect character.stop(0, -1us) fails :unknown_gesture
  expect explain_refusal(:unknown_gesture) == "there's no such gesture"
}

test "an empty rig is accepted, but has no clip for a character to start in" {
  rig = Rig.new(Assets { bones: [], clips: [] })
  expect Character.new(rig, 0) fails :unknown_clip
  expect explain_refusal(:unknown_clip) == "there's no such clip"
}
