// Plays generated games on the walker, whose rig is fixed, so that a game that fails can be shrunk.

import ../blend { Character, Rig }
import ../core/events { CueMarker }
import ../core/gait { Foot }
import ../core/library { Assets }
import ../core/samples { arm, badge, idle, legs, left, right, run, sliding, walk, walker_assets }
import ./games { Action, perform }

table Going | speed: F32 {
  standing  | 0.0
  strolling | 0.7
  walking   | 1.9
  running   | 4.3
}

type TickLength = Int where 0 <= it <= 1500  // In milliseconds.
type GestureNumber = Int where 0 <= it <= 1
type StopLength = Int where 100 <= it <= 3000  // None is quicker than the gestures' own fades.

// An action that's in the walker's range, for Stet to generate.
type Choice = tick(TickLength, Going) | play(GestureNumber) | stop(GestureNumber, StopLength)
type Choices = List<Choice> where it.size <= 24

fn actions_of(choices: [Choice]) -> List<Action> {
  choices.map(choice => match choice {
    :play(gesture) => Action.play(gesture)
    :stop(gesture, ms) => Action.stop(gesture, ms)
    :tick(ms, going) => Action.tick(ms, going.speed)
  })
}

// The walker's clips, a millisecond at a time. It keeps each fade's starting weights, where the
// library keeps only the present ones.
type WalkerModel {
  target: Int = idle,
  start_weights: List<F64> = [1.0, 0.0, 0.0],
  fade_ms: Int = 1,
  faded_ms: F64 = 0.0,
}

fn WalkerModel.weight(self, clip: Int) -> F64 {
  done = min(@faded_ms / F64(@fade_ms), 1.0)
  @start_weights[clip] * (1.0 - done) + if clip == @target { done } else { 0.0 }
}

// Returns the distance.
fn WalkerModel.tick(edit self, ms: Int, speed: F32) -> F64 {
  (target, fade_ms) = if speed >= 2.5 {
    (run, 800)
  } else if speed >= 0.1 {
    (walk, 400)
  } else {
    (idle, 200)
  }

  if target != @target {
    start_weights = List.filled_by(3, clip => @weight(clip))
    self = WalkerModel { target, start_weights, fade_ms }
  }

  var distance = 0.0
  for _ in 0..ms {
    @faded_ms += 0.5
    distance += F64(speed) * (1.0 - @weight(idle)) / 1000.0
    @faded_ms += 0.5
  }

  distance
}

test "the weights, the distance and the pose agree with a plain model" (choices: Choices) {
  var character = Character.new(Rig.new(walker_assets()), idle), model = WalkerModel {}
  for action in actions_of(choices) {
    perform(edit character, action)
    if action is :tick(ms, speed) {
      expect character.frame().distance.is_near(model.tick(ms, speed), 1e-6)
    }

    expect [idle, walk, run].all(clip => character.weight(clip).is_near(model.weight(clip), 1e-6))
    shown = F64(character.frame().pose[badge].translation.x)
    expect shown.is_near(10.0 * model.weight(walk) + 20.0 * model.weight(run), 1e-4)
  }
}

// A limping walk and the run, with no way to stand. Each has a cue at every footfall, whose id is
// its foot's number. In both, `legs` climbs from 0 to 1 during the left foot's step, and on to 2
// during the right's.
fn marked_gaits() -> Assets {
  var assets = walker_assets()
  assets.clips[walk].footfalls = [right(950), left(150)]
  assets.clips[walk].tracks = [sliding(legs, [(150, 2.0), (150, 0.0), (950, 1.0)])]
  assets.clips[run].tracks = [
    sliding(legs, [(100, 1.0), (400, 2.0), (400, 0.0), (700, 1.0), (1000, 2.0), (1000, 0.0)]),
  ]

  for edit clip in assets.clips {
    clip.cues = clip.footfalls.map(marker => CueMarker { at: marker.at, id: Int(marker.foot) })
  }

  _ = assets.transitions.pop()
  assets
}

test "every marker that a gait in a fade crosses is heard as one footfall" (choices: Choices) {
  var character = Character.new(Rig.new(marked_gaits()), walk), planted = Foot.left
  for action in actions_of(choices) {
    :tick(ms, _) = action else continue
    perform(edit character, action)
    frame = character.frame()

    for footfall in frame.footfalls {
      expect footfall.foot != planted and 0s <= footfall.after <= ms * 1ms
      expect frame.cues.any(cue => cue.after == footfall.after and cue.id == Int(footfall.foot))
      planted = footfall.foot
    }

    for cue in frame.cues {
      expect frame.footfalls.count(heard => heard.after == cue.after and Int(heard.foot) == cue.id)
        == 1
    }

    // The pose shows the foot that was heard last.
    into_step = frame.pose[legs].translation.x - F32(Int(planted))
    expect -1e-5 <= into_step <= 1.00001
  }
}

test "the length of the ticks doesn't change the footfalls" (lengths: List<TickLength>) {
  rig = Rig.new(marked_gaits())
  var character = Character.new(rig, walk), times = List<Duration>(), now = 0s
  for ms in lengths {
    character.tick(ms * 1ms, 1.2345)
    times.extend(character.frame().footfalls.map(footfall => now + footfall.after))
    now += ms * 1ms
  }

  var at_once = Character.new(rig, walk)
  at_once.tick(now, 1.2345)
  expect times.size == at_once.frame().footfalls.size
  for index, footfall in at_once.frame().footfalls {
    expect (footfall.after - times[index]).abs() <= 1us
  }
}

test "the pose never jumps, whatever is interrupted" (choices: Choices, next: Going) {
  var character = Character.new(Rig.new(walker_assets()), idle), played = 0
  for action in actions_of(choices) {
    perform(edit character, action)
    if action is :play(_) { played += 1 }
    var later = copy character
    later.tick(0s, next.speed)
    expect later.frame().pose == character.frame().pose

    // The clips and their fades move a bone by under 200 a second, and each gesture's fade moves
    // the arm by at most 80.
    later.tick(10us, next.speed)
    for bone in [legs, badge, arm] {
      rate: F32 = if bone == arm { 1.0 + 80.0 * F32(played) } else { 200.0 }
      shown = character.frame().pose[bone].translation.x
      expect later.frame().pose[bone].translation.x.is_near(shown, rate * 0.00001)
    }
  }
}

test "gestures change nothing outside their masks" (choices: Choices) {
  rig = Rig.new(walker_assets())
  var gesturing = Character.new(rig, idle), plain = Character.new(rig, idle)
  for action in actions_of(choices) {
    perform(edit gesturing, action)
    if action is :tick(_, _) { perform(edit plain, action) }
    expect gesturing.frame().pose[..arm] == plain.frame().pose[..arm]
    expect gesturing.frame().footfalls == plain.frame().footfalls
  }
}
