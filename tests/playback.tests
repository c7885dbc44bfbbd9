// A plain model of what's playing, written from README.md and NOTES.md. It shares no code with the
// library, and keeps each fade's starting weights, where the library keeps only the present ones.
// Times are in milliseconds.

import ../core/clip { Clip }
import ../core/events { Source }
import ../core/gait { Foot }
import ../core/library { Assets }

pub data HeardCue { source: Source, id: Int, after: F64 }

// What a tick yields, apart from the pose.
pub data Heard { distance: F64 = 0.0, footfalls: List<(Foot, F64)> = [], cues: List<HeardCue> = [] }

pub data Playback {
  assets: Assets,
  target: Int,
  start_weights: List<F64>,
  fade_ms: Int = 0,
  faded_ms: Int = 0,
  // How long each clip has been showing.
  clocks: List<Int>,
  // How many steps have ended, and the share of the next that has gone by.
  steps: Int = 0,
  share: F64 = 0.0,
  // Every gesture that was ever played, and how long ago that was.
  gestures: List<(Int, Int)> = [],
}

pub fn Playback.new(assets: Assets, clip: Int) -> Playback {
  start_weights = List.filled_by(assets.clips.size, other => if other == clip { 1.0 } else { 0.0 })
  Playback { assets, target: clip, start_weights, clocks: List.filled(assets.clips.size, 0) }
}

pub fn Playback.weight(self, clip: Int, later: F64 = 0.0) -> F64 {
  faded = F64(@faded_ms) + later
  done = if faded == 0.0 { 0.0 } else { min(faded / F64(@fade_ms), 1.0) }
  @start_weights[clip] * (1.0 - done) + if clip == @target { done } else { 0.0 }
}

// Returns the time in the clip. It runs on from one lap into the next.
pub fn Playback.time(self, clip: Int) -> F64 {
  if @assets.clips[clip].footfalls.is_empty() { return F64(@clocks[clip]) }
  (from, to) = (landing(@assets.clips[clip], @steps), landing(@assets.clips[clip], @steps + 1))
  from + (to - from) * @share
}

// Returns the time of a gait's footfall, counting from its first left one.
fn landing(gait: Clip, number: Int) -> F64 {
  lap = gait.duration.ms()
  marks = Set.of(gait.footfalls.map(marker => (marker.at.ms() % lap, marker.foot)))
    .keys()
    .sorted_by(mark => mark.0)
  nth = number + if marks[0].1 == :left { 0 } else { 1 }
  F64(marks[nth % marks.size].0 + nth / marks.size * lap)
}

pub fn Playback.play(edit self, gesture: Int) { @gestures.push((gesture, 0)) }

pub fn Playback.tick(edit self, ms: Int, speed: F32) -> Heard {
  eligible = @assets.transitions.filter(
    one => (one.from is none or one.from == @target) and one.min_speed <= speed < one.max_speed
  )

  if eligible.sorted_by(one => -one.priority).first() is some(winner) and winner.to != @target {
    @start_weights = List.filled_by(@assets.clips.size, clip => @weight(clip))
    (@target, @fade_ms, @faded_ms) = (winner.to, winner.fade.ms(), 0)
  }

  var heard = Heard {}
  if ms == 0 { return heard }
  if @weight(@target) == 0.0 { @clocks[@target] = 0 }
  fading = (@fade_ms - @faded_ms).clamp(0, ms)
  if fading > 0 { @run(0, fading, F64(speed), edit heard) }
  if ms > fading { @run(fading, ms, F64(speed), edit heard) }

  for edit playing in @gestures {
    (gesture, was) = playing
    for cue in @assets.gestures[gesture].cues {
      if was < max(cue.at.ms(), 1) <= was + ms {
        after = F64(cue.at.ms() - was)
        heard.cues.push(HeardCue { source: :gesture(gesture), id: cue.id, after })
      }
    }

    playing.1 += ms
  }

  heard
}

// Plays a part of a tick in which the weights change evenly.
fn Playback.run(edit self, from: Int, to: Int, speed: F64, edit heard: Heard) {
  var gaits = List<(Int, F64)>(), gaits_weight = 0.0
  for number, clip in @assets.clips {
    weight = @weight(number, F64(to - from) / 2.0)
    if weight == 0.0 { continue }
    if clip.footfalls.is_empty() {
      was = @time(number)
      @clocks[number] += to - from
      @hear_cues(number, was, F64(from), F64(to), edit heard)
    } else {
      gaits.push((number, weight))
      gaits_weight += weight
    }
  }

  @faded_ms += to - from
  heard.distance += speed * F64(to - from) / 1000.0 * gaits_weight
  var now = F64(from)
  while speed > 0.0 and gaits_weight > 0.0 and now < F64(to) {
    var length = 0.0
    for (number, weight) in gaits {
      gait = @assets.clips[number]
      lasts = landing(gait, @steps + 1) - landing(gait, @steps)
      length += F64(gait.distance) * lasts / F64(gait.duration.ms()) * weight / gaits_weight
    }

    step_ms = length / speed * 1000.0
    lands = now + (1.0 - @share) * step_ms
    until = min(lands, F64(to))
    times = gaits.map(((number, _)) => @time(number))
    if lands <= F64(to) {
      (@steps, @share) = (@steps + 1, 0.0)
      heard.footfalls.push((if @steps % 2 == 0 { :left } else { :right }, lands))
    } else {
      @share += (until - now) / step_ms
    }

    for i, (number, _) in gaits { @hear_cues(number, times[i], now, until, edit heard) }
    now = until
  }
}

// The clip has played evenly from the time `was` to its present time, between `from` and `to`.
fn Playback.hear_cues(self, clip: Int, was: F64, from: F64, to: F64, edit heard: Heard) {
  lap = @assets.clips[clip].duration.ms()
  time = @time(clip)
  for (mark, id) in Set.of(@assets.clips[clip].cues.map(cue => (cue.at.ms() % lap, cue.id))) {
    var at = F64(mark)
    while at <= time {
      after = from + (to - from) * (at - was) / (time - was)
      if at > was { heard.cues.push(HeardCue { source: :clip(clip), id, after }) }
      at += F64(lap)
    }
  }
}
