import ./core/clip { Clip }
import ./core/events { CueMarker }
import ./core/gait { Foot }
import ./core/samples {
  arm, badge, chain, idle, legs, point, run, sliding, walk, walker_assets, wave,
}
import ./core/transition { Transition }

fn Character.xs(self) -> List<F32> { @frame().pose.map(bone => bone.translation.x) }

fn swaying() -> Clip {
  Clip { duration: 1s, tracks: [sliding(1, [(0, 0.0), (500, 4.0)])] }
}

fn swaying_rig() -> Rig { Rig.new(Assets { bones: chain(2), clips: [swaying()] }) }

test "a clip loops, and a bone without a track stays at rest" {
  var character = Character.new(swaying_rig(), 0)
  expect character.xs() == [-1.0, 0.0]
  character.tick(250ms, 0.0)
  expect character.xs() == [-1.0, 2.0]
  character.tick(3250ms, 0.0)
  expect character.xs() == [-1.0, 4.0]
}

test "the model pose has one matrix for each bone" {
  var character = Character.new(swaying_rig(), 0), matrices = List.filled(3, Transform {}.matrix())
  character.tick(500ms, 0.0)
  expect character.model_pose(edit matrices) fails :wrong_size
  character.model_pose(edit matrices[..2])
  expect matrices[1].columns[3] == [3.0, 0.0, 0.0, 1.0]
}

test "a bad clip is named by its position" {
  assets = Assets {
    bones: chain(2),
    clips: [swaying(), Clip { ..swaying(), duration: each(0s, -1s) }],
  }

  problem = BadRig { part: :clip, index: 1, fault: :no_duration }
  expect Rig.new(assets) fails BadRig { part: :clip, index: 1, fault: :no_duration }
  expect explain_bad_rig(problem) == "clip 1 has a duration that isn't above zero"
}

test "a bad transition is named by its position" {
  transitions = [Transition { from: none, to: 1, fade: 0s }]
  expect Rig.new(Assets { bones: chain(2), clips: [swaying()], transitions }) fails BadRig {
    part: :transition,
    index: 0,
    fault: :unknown_clip,
  }
}

test "a clip without footfalls can't cover ground" {
  expect Rig.new(Assets {
    bones: chain(2),
    clips: [Clip { ..swaying(), distance: 1.0 }],
  }) fails BadRig { fault: :bad_distance, .. }
}

test "a clip that doesn't exist is refused" {
  expect Character.new(swaying_rig(), each(-1, 1)) fails :unknown_clip
  expect Character.new(swaying_rig(), 0).weight(each(-1, 1)) fails :unknown_clip
}

fn walker(clip: Int) -> Character { Character.new(Rig.new(walker_assets()), clip) }

fn Character.landings(self) -> List<(Foot, Int)> {
  @frame().footfalls.map(footfall => (footfall.foot, footfall.after.ms()))
}

test "a bad tick is refused, and changes nothing" {
  var character = walker(walk)
  character.tick(600ms, 1.0)
  before = copy character
  expect character.tick(-1us, 4.0) fails :negative_time
  expect character.tick(1s, each(-1.0, F32.nan(), F32.infinity())) fails :bad_speed
  expect character.tick(50_001s, 1.0) fails :too_far
  expect character.tick(1us, F32.max_value()) fails :too_far
  expect character.motion == before.motion and character.events == before.events
}

test "a footfall at the very end of a tick belongs to that tick alone" {
  var character = walker(walk)
  character.tick(500ms, 1.0)
  expect character.landings() == [(:right, 500)]
  character.tick(0s, 1.0)
  expect character.landings() == []
  character.tick(499ms, 1.0)
  expect character.landings() == []
}

test "a step that takes five ticks lands in the fifth, even if the character then stops" {
  var character = walker(walk)
  for _ in 0..5 { character.tick(100ms, 1.0) }
  expect character.landings() == [(:right, 100)]
  character.tick(1s, 0.0)
  character.tick(1ms, 1.0)
  expect character.landings() == []
}

test "a tick that crosses the end of the loop several times reports every footfall" {
  var character = walker(walk)
  character.tick(400ms, 1.0)
  character.tick(2200ms, 1.0)
  expect character.landings()
    == [(:right, 100), (:left, 600), (:right, 1100), (:left, 1600), (:right, 2100)]
  expect character.frame().distance.is_near(2.2, 1e-9)
}

test "a gait plays faster to keep up with the speed" {
  var character = walker(walk)
  character.tick(500ms, 2.0)
  expect character.landings() == [(:right, 250), (:left, 500)]
  expect character.frame().distance == 1.0
}

test "a character covers ground only as far as its gaits are showing" {
  var character = walker(idle)
  character.tick(1s, 0.05)
  expect character.frame().distance == 0.0 and character.frame().clip == idle

  // The fade takes 400 ms, in which the feet cover half of the ground.
  character.tick(1s, 1.0)
  expect character.frame().distance.is_near(0.8, 1e-9) and character.weight(walk) == 1.0
}

test "a transition that interrupts another starts from the pose that's shown" {
  var character = walker(idle)
  character.tick(100ms, 1.0)
  shown = copy character.frame().pose
  character.tick(0s, 4.0)
  expect character.frame().clip == run and character.frame().pose == shown
  character.tick(400ms, 4.0)
  expect [idle, walk, run].map(clip => character.weight(clip)) == [0.375, 0.125, 0.5]
  expect character.xs()[badge] == 0.125 * 10.0 + 0.5 * 20.0
}

test "a winning transition to the present clip keeps the character there" {
  var assets = walker_assets()
  assets.transitions.push(Transition { from: none, to: walk, priority: 9, fade: 1s })
  var character = Character.new(Rig.new(assets), walk)
  character.tick(1s, 4.0)
  expect character.weight(walk) == 1.0
}

test "a winning transition doesn't change a fade that's already heading for its clip" {
  var assets = walker_assets()
  assets.transitions.push(Transition { from: none, to: run, min_speed: 6.0, priority: 9, fade: 0s })
  var character = Character.new(Rig.new(assets), walk)
  character.tick(100ms, 3.0)
  character.tick(100ms, 7.0)
  expect character.weight(run).is_near(0.25, 1e-6)
}

test "two transitions that lead back and forth at the same speed hold a character between clips" {
  (fade_back, weight) = each((300ms, 0.5), (100ms, 0.25))
  var assets = walker_assets()
  assets.transitions = [
    Transition { from: walk, to: run, min_speed: 2.0, priority: 1, fade: 300ms },
    Transition { from: run, to: walk, max_speed: 2.5, fade: fade_back },
  ]

  var character = Character.new(Rig.new(assets), walk)
  for _ in 0..10_000 { character.tick(1ms, 2.2) }
  expect character.weight(run).is_near(weight, 0.002)
}

test "a transition with no fade is a cut, as soon as any time passes" {
  var assets = walker_assets()
  assets.transitions = [Transition { from: idle, to: run, fade: 0s }]
  var character = Character.new(Rig.new(assets), idle)
  character.tick(0s, 4.0)
  expect character.xs()[badge] == 0.0
  character.tick(1us, 4.0)
  expect character.xs()[badge] == 20.0
}

test "walking and running land on the same foot at once, all through a fade between them" {
  var character = walker(walk), landed = 0
  character.tick(each(0..10) * 100ms, 1.0)
  for _ in 0..790 {
    character.tick(1ms, 3.0)
    for footfall in character.frame().footfalls {
      landed += 1
      expect character.xs()[legs].is_near(if footfall.foot == :left { 1.0 } else { -1.0 }, 0.02)
    }
  }

  expect landed >= 3 and character.weight(walk) > 0.0
}

test "a gesture plays once, and changes nothing but its own bones" {
  var waving = walker(walk), plain = walker(walk), arms = List<F32>()
  waving.play(wave)
  for elapsed in [50ms, 950ms, 950ms, 50ms, 1s] {
    waving.tick(elapsed, 3.0)
    plain.tick(elapsed, 3.0)
    expect waving.frame().pose[..arm] == plain.frame().pose[..arm] and waving.events == plain.events
    arms.push(waving.xs()[arm])
  }

  expect arms == [3.0, 7.0, 3.0, -1.0, -1.0] and waving.gestures.is_empty()
}

test "a later gesture fades in over an earlier one, and back out to it" {
  var character = walker(idle), arms = List<F32>()
  character.play(wave)
  character.tick(500ms, 0.0)
  character.play(point)
  for elapsed in [0ms, 50ms, 200ms, 250ms] {
    character.tick(elapsed, 0.0)
    arms.push(character.xs()[arm])
  }

  expect arms == [7.0, 5.0, 3.0, 7.0]
}

test "a gesture that's bad, or doesn't exist, is refused" {
  var character = walker(idle), assets = walker_assets()
  expect character.play(each(-1, 2)) fails :unknown_gesture
  assets.gestures[point].mask = [3]
  expect Rig.new(assets) fails BadRig { part: :gesture, index: 1, fault: :unknown_bone }
}

// Each cue's id is its time in milliseconds.
fn cues_at(times: [Int]) -> List<CueMarker> { times.map(ms => CueMarker { at: ms * 1ms, id: ms }) }

fn Character.heard(self) -> List<(Int, Int)> { @frame().cues.map(cue => (cue.id, cue.after.ms())) }

test "a loop's cues are reported on every lap, in order" {
  var assets = walker_assets()
  assets.clips[idle].cues = cues_at([1500, 0]) + [CueMarker { at: 2s, id: 0 }]
  var character = Character.new(Rig.new(assets), idle)
  character.tick(4s, 0.0)
  expect character.heard() == [(1500, 1500), (0, 2000), (1500, 3500), (0, 4000)]
  character.tick(1s, 0.0)
  expect character.heard() == []
  expect character.tick(2s * max_repeats + 1us, 0.0) fails :too_far
}

test "a gait's cues keep pace with its steps" {
  var assets = walker_assets()
  assets.clips[run].cues = cues_at([40, 400, 1150])
  var character = Character.new(Rig.new(assets), run)

  // The run starts 400 ms in, and this speed plays it three times as fast as it was made.
  character.tick(270ms, 10.0)
  expect character.heard() == [(1150, 250)]
  character.tick(140ms, 10.0)
  expect character.heard() == [(40, 10), (400, 130)]
}

test "a gait's cue at the very end of a tick belongs to that tick" {
  var assets = walker_assets()
  assets.clips[walk].cues = cues_at([100])
  var character = Character.new(Rig.new(assets), walk)
  character.tick(100ms, 1.0)
  expect character.heard() == [(100, 100)]
}

test "a clip that fades in for just a microsecond plays from the start of the tick" {
  var assets = walker_assets()
  assets.clips[idle].cues = cues_at([500])
  for edit transition in assets.transitions { transition.fade = 1us }
  rig = Rig.new(assets)
  var stopping = Character.new(rig, walk), starting = Character.new(rig, idle)
  stopping.tick(500ms, 0.0)
  expect stopping.heard() == [(500, 500)]
  starting.tick(500ms, 1.0)
  expect starting.landings() == [(:right, 500)]
}

test "both clips of a fade report their cues, until one has faded out" {
  var assets = walker_assets()
  assets.clips[idle].cues = cues_at([300, 401])
  assets.clips[walk].cues = cues_at([200])
  var character = Character.new(Rig.new(assets), idle)
  character.tick(1s, 1.0)
  expect character.frame().cues == [
    Cue { id: 200, source: :clip(walk), after: 200ms },
    Cue { id: 300, source: :clip(idle), after: 300ms },
  ]
}

test "a gesture's cues are reported once, including those at its ends" {
  var assets = walker_assets()
  assets.gestures[point].cues = cues_at([500, 100, 0])
  var character = Character.new(Rig.new(assets), idle)
  character.play(point)
  character.tick(0s, 0.0)
  expect character.heard() == []
  character.tick(100ms, 0.0)
  expect character.heard() == [(0, 0), (100, 100)]
  character.tick(1h, 0.0)
  expect character.frame().cues == [Cue { id: 500, source: :gesture(point), after: 400ms }]
}

test "a cue outside its clip is refused" {
  var assets = walker_assets()
  late = cues_at([each(-1, 2001)])
  assets.gestures[wave].cues = late
  expect Rig.new(assets) fails BadRig { part: :gesture, fault: :outside_clip, .. }
  assets.clips[idle].cues = late
  expect Rig.new(assets) fails BadRig { part: :clip, fault: :outside_clip, .. }
}
