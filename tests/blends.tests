// Plays the pacer's blend of standing, walking and running.

import ../blend { Character, Rig, max_repeats }
import ../core/events { Cue, CueMarker, Events, Source }
import ../core/fault { BadRig }
import ../core/ladder { Blend }
import ../core/library { Assets }
import ../core/samples { blend_of, idle, moving, pacer_assets, run, sliding, walk }
import ../core/transition { Transition }
import ./watching { gather, go, lands_at, sounds_at }

fn pacer(start: Int, transitions: [Transition] = [], assets: Assets = pacer_assets()) -> Character {
  Character.new(Rig.new(Assets { ..assets, transitions }), start)
}

fn into_blend(fade: Duration) -> Transition { Transition { from: walk, to: moving, fade } }

fn cut_in(assets: Assets = pacer_assets()) -> Character { pacer(walk, [into_blend(0s)], assets) }

// The weights are the stand's, the walk's, the run's and the blend's.
fn Character.weighs(self, weights: [F64; 4]) -> Bool {
  [idle, walk, run, moving].all(number => @weight(number).is_near(weights[number], 0.001))
}

test "a blend holds a character between the walk and the run" {
  to_stand = Transition { from: run, to: idle, priority: Int.max_value(), fade: 0s }
  var character = pacer(walk, [into_blend(0s), to_stand]), twin = copy character
  for _ in 0..10_000 {
    twin.tick(1ms, 2.7)
    expect twin.frame().clip == moving and twin.weighs([0.0, 0.5, 0.5, 1.0])
  }

  events = go(edit character, 10_000, 2.7)
  expect events.distance.is_near(27.0, 0.001)
  expect lands_at(events, List.filled_by(25, i => F64(i + 1) * 388.889))
  expect events.footfalls[0].foot == :right
}

test "past its last point, a blend plays that gait faster" {
  var character = cut_in()
  events = go(edit character, 10_000, 6.0)
  expect character.weighs([0.0, 0.0, 1.0, 1.0])
  expect events.distance.is_near(60.0, 0.001) and events.footfalls.size == 42
}

test "a new character's pace begins at the first point, and follows the speed" {
  var character = pacer(moving)
  tick = each(1ms, 7ms, 1s)
  expect character.weighs([1.0, 0.0, 0.0, 1.0])
  _ = go(edit character, 175, 4.0, tick)
  expect character.weighs([0.5, 0.5, 0.0, 1.0])
  _ = go(edit character, 500, 4.0, tick)
  expect character.weighs([0.0, 0.5, 0.5, 1.0])
  _ = go(edit character, 325, 4.0, tick)
  expect character.weight(run) == 1.0
  _ = go(edit character, 1000, 0.0, tick)
  expect character.weight(idle) == 1.0
}

fn there_and_back() -> List<Transition> {
  [
    Transition { from: walk, to: moving, min_speed: 2.0, fade: 1s },
    Transition { from: moving, to: walk, max_speed: 2.0, fade: 1s },
  ]
}

test "a blend fades as a clip does, and its pace keeps moving as it fades out" {
  var character = pacer(walk, there_and_back())
  tick = each(1ms, 1s)
  expect go(edit character, 500, 2.7, tick).distance.is_near(1.35, 0.001)
  expect character.weighs([0.0, 0.75, 0.25, 0.5])
  expect go(edit character, 250, 1.4, tick).distance.is_near(0.35, 0.001)
  expect character.weighs([0.0, 0.957, 0.043, 0.375])
  expect go(edit character, 250, 4.0, tick).distance.is_near(1.0, 0.001)
  expect character.weighs([0.0, 0.734, 0.266, 0.531])
}

test "a blend takes its pace from the first tick that shows it, each time" {
  var character = pacer(walk, there_and_back())
  character.tick(0s, 2.0)
  character.tick(1s, 4.0)
  expect character.weight(run) == 1.0
  character.tick(1s, 0.0)
  character.tick(500ms, 2.7)
  expect character.weighs([0.0, 0.75, 0.25, 0.5])
}

test "a blend's bone is where its clips' weights put it" {
  var assets = pacer_assets()
  for number, edit clip in assets.clips { clip.tracks = [sliding(0, [(0, F32(10 * number))])] }
  var character = pacer(walk, [into_blend(1s)], assets)
  character.tick(500ms, 2.7)
  expect character.frame().pose[0].translation.x.is_near(12.5, 0.001)
}

test "a number past the last blend's is refused" {
  expect pacer(moving + 1) fails :unknown_clip
  expect pacer(moving).weight(moving + 1) fails :unknown_clip
  (from, to) = each((walk, moving + 1), (moving + 1, walk))
  transitions: List<Transition> = [Transition { from, to, fade: 0s }]
  expect Rig.new(Assets { ..pacer_assets(), transitions }) fails BadRig {
    part: :transition,
    fault: :unknown_clip,
    ..,
  }
}

test "a slow walk takes short steps at the usual rate" {
  var character = cut_in()
  events = go(edit character, 10_200, 0.35, each(1ms, 10_200ms))
  expect character.weighs([0.75, 0.25, 0.0, 1.0]) and events.distance.is_near(3.57, 0.001)
  expect lands_at(events, List.filled_by(20, i => F64(i + 1) * 500.0))
}

test "the legs keep stepping through a start and a stop, and then stand" {
  var character = pacer(moving)
  start = go(edit character, 1000, 4.0)
  expect start.distance.is_near(3.3, 0.001) and lands_at(start, [175.0, 350.0, 551.0, 814.0])
  stop = go(edit character, 1000, 0.0)
  expect stop.distance.is_near(1.155, 0.001) and lands_at(stop, [363.0, 912.0])
  expect character.weight(idle) == 1.0 and go(edit character, 2000, 0.0) == Events {}
}

test "one long tick covers the same ground as many short ones" {
  var character = pacer(moving)
  expect go(edit character, 1000, 4.0, 1s).distance.is_near(3.3, 1e-6)
    and character.weight(run) == 1.0
  expect go(edit character, 1000, 0.0, 1s).distance.is_near(1.155, 1e-6)
    and character.weight(idle) == 1.0
}

test "in a fade, each side covers its share of the ground at its own speed" {
  var character = pacer(walk, [into_blend(1s)])
  events = go(edit character, 1000, 0.7)
  expect events.distance.is_near(0.7, 0.001) and character.weighs([0.5, 0.5, 0.0, 1.0])
  expect lands_at(events, [787.0]) and events.footfalls[0].foot == :right
}

test "a blend with no standing clip slows down with the speed, and stops with it" {
  var character =
    pacer(moving, [], Assets { ..pacer_assets(), blends: [blend_of([(walk, 1.4), (run, 4.0)])] })

  events = go(edit character, 2000, 0.7)
  expect events.distance.is_near(1.4, 1e-6) and lands_at(events, [1000.0, 2000.0])
  expect go(edit character, 1000, 0.0) == Events {} and character.weight(walk) == 1.0
}

test "a speed that flickers loses distance in a blend, but not in a gait" {
  (start, expected) = each((walk, 84.0), (moving, 2.88))
  var character = pacer(start), distance = 0.0
  for tick in 0..3750 {
    distance += go(edit character, 16, if tick % 2 == 0 { 2.8 } else { 0.0 }, 16ms).distance
  }

  expect distance.is_near(expected, 0.001)
}

test "a character that eases to a stop comes to stand, and its footfalls end" {
  var character = pacer(moving), speed: F32 = 1.4, events = Events {}
  _ = go(edit character, 150 * 16, speed, 16ms)
  for tick in 0..3750 {
    speed *= 0.9
    character.tick(16ms, speed)
    frame = character.frame()
    gather(edit events, frame, tick * 16ms)
    expect frame.cues.is_empty()
    expect (character.weight(walk) == 0.0) == (tick >= 43)
    expect (frame.distance == 0.0) == (tick > 43)
  }

  expect lands_at(events, [100.0, 600.0])
}

test "a blend stands below a hundredth of its second point's speed" {
  var character = pacer(moving)
  expect go(edit character, 10_200, 0.013) == Events {} and character.weight(idle) == 1.0
  events = go(edit character, 10_200, 0.015)
  expect events.footfalls.size == 20 and events.distance.is_near(0.153, 0.001)
  expect character.weighs([0.989, 0.011, 0.0, 1.0])
}

test "a gait by itself, or a blend with no standing clip, gets even the slowest speed" {
  assets = Assets { ..pacer_assets(), blends: [blend_of([(walk, 0.0), (run, 4.0)])] }
  var character = pacer(each(walk, moving), [], assets)
  expect go(edit character, 10_200, 0.013).distance.is_near(0.133, 0.001)
}

test "a transition, and a gait that's fading out, get a speed at which the blend stands" {
  var character = pacer(walk, [Transition { ..into_blend(1s), min_speed: 0.01 }])
  var distance = go(edit character, 1, 0.013).distance
  expect character.frame().clip == moving
  distance += go(edit character, 499, 0.013).distance
  expect character.weighs([0.5, 0.5, 0.0, 0.5])
  distance += go(edit character, 500, 0.013).distance
  expect character.weight(idle) == 1.0 and distance.is_near(0.0065, 1e-6)
}

fn far_apart() -> Assets {
  Assets { ..pacer_assets(), blends: [blend_of([(idle, 0.0), (walk, 1e9)])] }
}

test "a tick is too far if a blend's gaits would play too fast, and then changes nothing" {
  var character = pacer(each(moving, walk), [into_blend(0s)], far_apart())
  before = copy character
  expect character.tick(1ms, 2e7) fails :too_far
  expect character == before
}

test "a speed at which a blend stands is only too far if something else would play at it" {
  speed = each(F32(1.0), 9e6)
  var standing = pacer(moving, [], far_apart()), slowing = copy standing
  expect go(edit standing, 1000, speed, 1s) == Events {} and standing.weight(idle) == 1.0
  slowing.tick(1us, 2e7)
  expect slowing.tick(1s, speed) fails :too_far

  (from, to) = each((walk, moving), (moving, walk))
  var fading = pacer(from, [Transition { from, to, fade: 1s }], far_apart())
  expect fading.tick(1s, 9e6) fails :too_far
  expect go(edit fading, 1000, 1.0, 1s).distance.is_near(0.5, 1e-6)
}

test "a blend that isn't showing, or is standing still, doesn't make a tick too far" {
  var walking = pacer(walk, [], far_apart()), standing = pacer(moving, [], far_apart())
  expect go(edit walking, 1000, 1.4, 1s).footfalls.size == 2
  expect go(edit standing, 1000, 0.0, 1s) == Events {}
}

test "a slow walk may take as many steps in a tick as any other, and no more" {
  var character = cut_in()
  character.tick(500ms * max_repeats, 0.35)
  expect character.frame().footfalls.size == max_repeats
  expect character.tick(500ms * max_repeats + 1ms, 0.35) fails :too_far
}

test "at just a hundredth of its second point's speed, a blend covers the ground that's asked for" {
  (second, speed) = each((F32(1e9), F32(1e7)), (F32(1.4), F32(0.014)), (F32(1.0), F32(0.01)))
  blends: List<Blend> = [blend_of([(idle, 0.0), (walk, second)])]
  var character = cut_in(Assets { ..pacer_assets(), blends })
  character.tick(10us, speed)
  expect (character.frame().distance / F64(speed)).is_near(0.00001, 1e-15)
}

test "the gait that leads a step keeps the lead, though the other gets heavier" {
  var character = cut_in()
  expect sounds_at(go(edit character, 200, 2.6), [(walk, 157.0)])
  expect sounds_at(go(edit character, 1000, 4.0), [(run, 674.0)])
}

test "a step's leader goes by the pace as it begins, even in the middle of a long tick" {
  var character = pacer(moving)
  events = go(edit character, 1500, 4.0, each(1ms, 1500ms))

  // The left foot begins steps at paces of 0, 1.4 and over 3.
  expect events.cues.map(cue => cue.source) == [Source.clip(walk), :clip(walk), :clip(run)]
}

test "the slower gait wins a tie for the lead" {
  (speed, leader) = each((F32(2.7), walk), (F32(2.700001), run))
  var character = cut_in()
  expect go(edit character, 700, speed).cues.map(cue => cue.source) == [Source.clip(leader)]
}

// The pacer, with a pace that takes only 4 ms to go from end to end.
fn abrupt() -> Assets {
  var assets = pacer_assets()
  assets.blends[0].acceleration = 1000.0
  assets
}

test "a leader reports its cues after its own weight has gone, and through a stop" {
  var character = cut_in(abrupt())
  _ = go(edit character, 1, 4.0)
  if each(false, true) { expect go(edit character, 1000, 0.0).cues.is_empty() }
  events = go(edit character, 400, 1.4)
  expect events.cues.map(cue => cue.source) == [Source.clip(run)] and character.weight(run) == 0.0
}

test "a cue on a footfall belongs to the step that ends there" {
  var assets = abrupt()
  assets.clips[walk].cues = [CueMarker { at: 500ms, id: 7 }]
  assets.clips[run].cues = [CueMarker { at: 350ms, id: 7 }]
  var character = cut_in(assets)
  _ = go(edit character, 1, 1.4)
  events = go(edit character, 400, 4.0)
  expect events.cues == [Cue { id: 7, source: :clip(walk), after: events.footfalls[0].after }]
}

test "a sound that ends and begins again on each lap does so in that order" {
  var assets = pacer_assets()
  assets.clips[walk].cues = [CueMarker { at: 999_999us, id: 2 }, CueMarker { at: 0s, id: 1 }]
  (speed, laps) = each((F32(1.4), 2), (F32(2.8), 4), (F32(4.0), 6))
  var character = pacer(walk, [], assets)
  events = go(edit character, 2200, speed, each(1ms, 2200ms))
  expect events.cues.map(cue => cue.id) == List.filled_by(2 * laps, i => 2 - i % 2)
}

test "a gait that shows alone and through a blend reports each cue once" {
  var leading = pacer(walk, [into_blend(2s)]), following = copy leading
  expect go(edit leading, 400, 2.0).cues.map(cue => cue.source) == [Source.clip(walk)]
  expect go(edit following, 400, 3.0).cues.map(cue => cue.source) == [Source.clip(walk), :clip(run)]
}

// The pacer, whose stand has a cue at 100 ms, and is the only clip that has one.
fn breathing() -> Assets {
  var assets = pacer_assets()
  for edit clip in assets.clips { clip.cues.clear() }
  assets.clips[idle].cues = [CueMarker { at: 100ms, id: 1 }]
  assets
}

test "a standing clip that shows alone and through a blend has one time" {
  transition = Transition { from: idle, to: moving, min_speed: 0.1, fade: each(0s, 3s) }
  var character = pacer(idle, [transition], breathing())
  _ = go(edit character, 50, 0.0)
  expect sounds_at(go(edit character, 2500, 0.5), [(idle, 50.0), (idle, 2050.0)])
}

test "a blend's standing clip reports its cues just while it shows, and then begins again" {
  var character = pacer(moving, [], breathing())
  tick = each(1ms, 3s)
  expect sounds_at(go(edit character, 3000, 4.0, tick), [(idle, 100.0)])
  expect sounds_at(go(edit character, 1000, 0.0, tick), [(idle, 750.0)])
}

test "a standing clip begins again if a cut hides it just as a blend's pace brings it back" {
  var assets = breathing()
  assets.blends[0].acceleration = 1e9
  var character = pacer(
    moving,
    [
      Transition { from: moving, to: idle, min_speed: 3.0, fade: 1s },
      Transition { from: idle, to: moving, max_speed: 3.0, fade: 0s },
    ],
    assets,
  )

  // The pace then falls from 4 to 0 in one microsecond, whose middle is above the walk's speed.
  _ = go(edit character, 50, 4.0)
  expect sounds_at(go(edit character, 200, 0.0), [(idle, 100.0)])
}

// Transitions to the stand below speed 1, to the walk below 2, and to the blend from there up.
fn by_speed() -> List<Transition> {
  [
    Transition { from: none, to: idle, max_speed: 1.0, fade: 300ms },
    Transition { from: none, to: walk, min_speed: 1.0, max_speed: 2.0, fade: 300ms },
    Transition { from: none, to: moving, min_speed: 2.0, fade: 300ms },
  ]
}

test "a blend keeps its pace however many fades away from it are interrupted, until one ends" {
  (tick, stretches) = (each(1ms, 10ms, 20ms, 40ms), each(7, 41, 401))
  (last_ms, weight, distance) = each((280, 0.077, 0.766), (320, 1.0, 1.0))
  var character = pacer(moving, by_speed())
  for i in 1..stretches {
    _ = go(edit character, 280, if i % 2 == 0 { 1.4 } else { 0.0 }, tick)
  }

  _ = go(edit character, last_ms, 0.0, tick)
  expect go(edit character, 400, 4.0, tick).distance.is_near(distance, 0.001)
  expect character.weight(run).is_near(weight, 0.001)
}

test "a gait keeps its time and reports its markers, however faint it gets" {
  assets = Assets { ..pacer_assets(), blends: [blend_of([(idle, 0.0), (run, 1000.0)])] }
  there = Transition { from: none, to: idle, fade: 300ms }
  back = Transition { from: idle, to: moving, priority: 1, fade: 300ms }
  var fading = pacer(walk, [there, back], assets), plain = pacer(walk)
  (heard, expected) = (go(edit fading, 280_000, 1.4, 280ms), go(edit plain, 280_000, 1.4, 280ms))
  expect heard.footfalls == expected.footfalls and heard.cues == expected.cues
}
