// Gives the library the strangest assets and ticks that a game could.

import ../blend { Character, Rig, max_repeats }
import ../core/clip { Clip }
import ../core/events { CueMarker }
import ../core/gait { Foot, FootfallMarker }
import ../core/gesture { Gesture }
import ../core/library { Assets }
import ../core/samples { blend_of, chain, idle, turning, walker_assets }
import ../core/transition { Transition }

const longest = (1 << 60) * 1us

test "any assets are either refused or playable" (assets: Assets, speed: F32) {
  rig = Rig.new(assets) catch problem {
    sizes = [
      assets.bones.size,
      assets.clips.size,
      assets.transitions.size,
      assets.gestures.size,
      assets.blends.size,
    ]
    expect 0 <= problem.index < sizes[Int(problem.part)]
    return
  }

  for state in 0..assets.clips.size + assets.blends.size {
    var character = Character.new(rig, state)
    for gesture in 0..assets.gestures.size { character.play(gesture) }
    character.tick(1us, speed) catch _ {}
  }
}

test "any footfalls that are accepted are each heard once a lap" {
  // Each of the times from 0 to 4 seconds has no marker, a left one or a right one.
  var footfalls = List<FootfallMarker>()
  for second in reverse 0..5 {
    if each(none, some(Foot.left), some(Foot.right)) is some(foot) {
      footfalls.push(FootfallMarker { at: second * 1s, foot })
    }
  }

  clips: List<Clip> = [Clip { duration: 4s, tracks: [], footfalls, distance: 4.0 }]
  rig = Rig.new(Assets { bones: chain(1), clips }) catch _ { return }
  var character = Character.new(rig, 0)
  character.tick(4s, 1.0)

  marked = Set.of(footfalls.map(marker => (marker.at.seconds() % 4, marker.foot)))
  start = marked.keys().filter(((_, foot)) => foot == :left).map(((at, _)) => at).min() else 0
  heard = character.frame().footfalls
    .map(footfall => ((start + footfall.after.seconds()) % 4, footfall.foot))
  expect heard.size == marked.size and Set.of(heard) == marked
}

test "any tick is either refused or gives a finite pose" (ticks: List<(Duration, F32)>) {
  var character = Character.new(Rig.new(walker_assets()), idle)
  for (elapsed, speed) in ticks {
    character.tick(elapsed, speed) catch _ {}
    frame = character.frame()
    expect frame.pose.all(bone => bone.normalized() is not none) and frame.distance.is_finite()
  }
}

fn two_steps(duration: Duration, distance: F32) -> Clip {
  footfalls: List<FootfallMarker> = [
    FootfallMarker { at: duration, foot: :left },
    FootfallMarker { at: duration - 1us, foot: :right },
  ]

  Clip { duration, tracks: [], footfalls, distance, cues: [CueMarker { at: 1us, id: 0 }] }
}

test "the shortest and longest clips, fades and ticks all play" {
  lengths = [2us, 1s, longest]
  clips: List<Clip> = [
    Clip { duration: each(lengths), tracks: [] },
    two_steps(each(lengths), each(1e-45, 1.0, F32.max_value())),
  ]

  transitions: List<Transition> = [Transition { from: none, to: 1, fade: each(1us, longest) }]
  var character = Character.new(Rig.new(Assets { bones: chain(1), clips, transitions }), 0)
  for elapsed in [1us, 1s, longest] {
    for speed in [0.0, 1e-45, F32(1.0), F32.max_value()] {
      character.tick(elapsed, speed) catch :too_far { continue }
      frame = character.frame()
      expect frame.pose[0].normalized() is not none and frame.distance.is_finite()
      expect frame.cues.all(cue => 0s <= cue.after <= elapsed)
    }
  }
}

test "the shortest and longest gestures all play, and all stop" {
  fades = [0s, 1us, 1s, longest]
  gesture = Gesture {
    duration: each(2us, 1s, longest),
    tracks: [turning(0, [(0, 180.0)])],
    mask: [0],
    fade_in: each(fades),
    fade_out: each(fades),
  }

  clips: List<Clip> = [Clip { duration: 1s, tracks: [] }]
  var character = Character.new(Rig.new(Assets { bones: chain(1), clips, gestures: [gesture] }), 0)
  at_rest = character.frame().pose[0]
  character.play(0)
  stop = if each(false, true) { some((each(0..6), each(fades))) } else { none }
  for tick, elapsed in [1us, 1us, 1s, longest / 2, 1us, longest] {
    if stop is some((at, fade)) and at == tick { character.stop(0, fade) }
    character.tick(elapsed, 0.0)
    expect character.frame().pose[0].normalized() is not none
  }

  expect character.frame().pose[0] == at_rest
}

test "a rig may have no bones, and one tiny step doesn't make an ordinary tick too far" {
  clips: List<Clip> = [two_steps(1s, 1.0)]
  var character = Character.new(Rig.new(Assets { bones: [], clips }), 0)
  character.tick(1s, 1.0)
  expect character.frame().footfalls.size == 2
}

test "the slowest and fastest blends all play" {
  (tiny, huge) = (F32(1e-45), F32.max_value())
  gait = two_steps(1s, each(1.0, huge))
  clips: List<Clip> = [Clip { duration: 1s, tracks: [] }, gait, gait]
  (second, third) =
    each((tiny, 2.0 * tiny), (tiny, huge), (F32(1.0), F32(1.0000001)), (huge / 2.0, huge))
  blend = blend_of([(0, 0.0), (1, second), (2, third)], each(tiny, 1.0, huge))
  transitions: List<Transition> = [Transition { from: none, to: 3, fade: each(1us, longest) }]
  rig = Rig.new(Assets { bones: chain(1), clips, transitions, blends: [blend] })
  var character = Character.new(rig, each(0, 3))
  for elapsed in [1us, 1s, longest] {
    for speed in [0.0, tiny, 1.0, huge, 0.0] {
      character.tick(elapsed, speed) catch :too_far { continue }
      frame = character.frame()
      expect frame.pose[0].normalized() is not none and frame.distance.is_finite()
      expect frame.distance >= 0.0 and frame.footfalls.size <= max_repeats + 1
      expect frame.cues.all(cue => 0s <= cue.after <= elapsed)
      expect [0, 1, 2].sum(clip => character.weight(clip)).is_near(1.0, 1e-9)
    }
  }
}
