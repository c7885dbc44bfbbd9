// A plain model of what's playing, written from README.md and NOTES.md. It shares no code with the
// library, and keeps each fade's starting weights, where the library keeps only the present ones.
// Times are in milliseconds, and paces in thousandths. The games choose speeds and accelerations
// for which the paces are exact, and meet their points after whole milliseconds.

import ../core/clip { Clip }
import ../core/events { Source }
import ../core/gait { Foot }
import ../core/gesture { Gesture }
import ../core/ladder { Blend }
import ../core/library { Assets }

// `grain` is how long a microsecond of its clip took to play.
pub data HeardCue { source: Source, id: Int, after: F64, grain: F64 = 0.001 }

// What a tick yields, apart from the pose.
pub data Heard { distance: F64 = 0.0, footfalls: List<(Foot, F64)> = [], cues: List<HeardCue> = [] }

// A play that began `ms` ago. It keeps every stop, as its time in the play and its length, where
// the library keeps only one.
pub data Play { gesture: Int, ms: Int = 0, stops: List<(Int, Int)> = [] }

pub fn Play.end(self, gesture: Gesture) -> Int {
  var end = gesture.duration.ms()
  for (at, length) in @stops { end = min(end, at + length) }
  end
}

pub fn Play.weight(self, gesture: Gesture) -> F64 {
  // A stop doesn't show until some time has passed.
  shown = Play { ..self, stops: @stops.filter(((at, _)) => at < @ms) }
  if 0 < @ms < shown.end(gesture) { weight_at(@ms, gesture, shown.stops) } else { 0.0 }
}

fn weight_at(ms: Int, gesture: Gesture, stops: [(Int, Int)]) -> F64 {
  // These are the weights at each stop, and then at `ms`.
  times = stops.map(((at, _)) => at) + [ms]
  var weights = times.map(
    at => min(ramp(at, gesture.fade_in), ramp(gesture.duration.ms() - at, gesture.fade_out))
  )

  for i, (at, length) in stops {
    for later in i + 1..times.size {
      share_left = 1.0 - F64(times[later] - at) / F64(length)
      weights[later] = min(weights[later], weights[i] * share_left)
    }
  }

  weights[stops.size]
}

fn ramp(ms: Int, fade: Duration) -> F64 {
  if ms >= fade.ms() { 1.0 } else { F64(ms) / F64(fade.ms()) }
}

pub data Playback {
  assets: Assets,
  target: Int,
  start_weights: List<F64>,
  fade_ms: Int = 0,
  faded_ms: Int = 0,
  // How long each clip has been showing.
  clocks: List<Int>,
  // Each blend's pace, and the clip that leads it.
  paces: List<F64>,
  leaders: List<Int>,
  // The latest tick's speed.
  speed: F32 = 0.0,
  // How many steps have ended, and the share of the next that has gone by.
  steps: Int = 0,
  share: F64 = 0.0,
  // Every gesture that was ever played.
  gestures: List<Play> = [],
}

pub fn Playback.new(assets: Assets, state: Int) -> Playback {
  count = assets.clips.size + assets.blends.size
  var playback = Playback {
    assets,
    target: state,
    start_weights: List.filled_by(count, other => if other == state { 1.0 } else { 0.0 }),
    clocks: List.filled(assets.clips.size, 0),
    paces: assets.blends.map(blend => thousandths(blend.points[0].speed)),
    leaders: List.filled(assets.blends.size, 0),
  }

  for blend in 0..assets.blends.size { playback.choose_leader(blend, 0.0) }
  playback
}

fn thousandths(speed: F32) -> F64 { F64(speed) * 1000.0 }

fn Playback.goal_of(self, blend: Blend, speed: F32) -> F64 {
  speeds = blend.points.map(point => thousandths(point.speed))
  if not @is_gait(blend.points[0].clip) and 100.0 * thousandths(speed) < speeds[1] { return 0.0 }
  thousandths(speed).clamp(speeds[0], speeds[speeds.size - 1])
}

fn Playback.pace(self, blend: Int, later: F64) -> F64 {
  (pace, goal) = (@paces[blend], @goal_of(@assets.blends[blend], @speed))
  change = F64(@assets.blends[blend].acceleration) * later
  if pace < goal { min(pace + change, goal) } else { max(pace - change, goal) }
}

fn Playback.choose_leader(edit self, blend: Int, later: F64) {
  pace = @pace(blend, later)
  gaits = @assets.blends[blend].points.filter(point => @is_gait(point.clip))
  by_nearness = gaits.sorted_by(point => (thousandths(point.speed) - pace).abs())
  @leaders[blend] = by_nearness[0].clip
}

fn Playback.is_gait(self, clip: Int) -> Bool { not @assets.clips[clip].footfalls.is_empty() }

// Returns the weight that the fades give to a clip by itself, or to a blend.
fn Playback.own_weight(self, number: Int, later: F64 = 0.0) -> F64 {
  faded = F64(@faded_ms) + later
  done = if faded == 0.0 { 0.0 } else { min(faded / F64(@fade_ms), 1.0) }
  @start_weights[number] * (1.0 - done) + if number == @target { done } else { 0.0 }
}

fn Playback.weight_through(self, blend: Int, clip: Int, later: F64) -> F64 {
  points = @assets.blends[blend].points
  at = points.find_where(point => point.clip == clip) else return 0.0
  (pace, own) = (@pace(blend, later), thousandths(points[at].speed))
  var share = 1.0
  if pace != own {
    neighbor =
      points.get(if pace < own { at - 1 } else { at + 1 }) else panic("the pace is in range")
    share = max(1.0 - (pace - own) / (thousandths(neighbor.speed) - own), 0.0)
  }

  share * @own_weight(@assets.clips.size + blend, later)
}

pub fn Playback.weight(self, number: Int, later: F64 = 0.0) -> F64 {
  var total = @own_weight(number, later)
  for blend in 0..@paces.size { total += @weight_through(blend, number, later) }
  total
}

// Returns the ground that a gait covers in a second, by itself and through blends.
fn Playback.ground_speed(self, gait: Int, later: F64) -> F64 {
  var total = @own_weight(gait, later) * F64(@speed)
  for number, blend in @assets.blends {
    least = if @is_gait(blend.points[0].clip) { 0.0 } else { blend.points[1].speed }
    total += @weight_through(number, gait, later) * F64(max(@speed, least))
  }

  total
}

// Gauss's rule, which is exact for a parabola.
fn mean_over(ms: Int, value: fn(F64) -> F64) -> F64 {
  (half, offset) = (F64(ms) / 2.0, F64(ms) / F64(12).sqrt())
  (value(half - offset) + value(half + offset)) / 2.0
}

// Returns how long it is until the fade ends, or a pace that matters settles or meets a point.
fn Playback.even_ms(self, longest: Int) -> Int {
  var ends: List<Int> = [longest, @fade_ms - @faded_ms]
  for number, blend in @assets.blends {
    if @own_weight(@assets.clips.size + number, 0.5) == 0.0 { continue }
    (pace, goal) = (@paces[number], @goal_of(blend, @speed))
    for stop in blend.points.map(point => thousandths(point.speed)) + [goal] {
      if min(pace, goal) <= stop <= max(pace, goal) {
        ms = (stop - pace).abs() / F64(blend.acceleration)
        ends.push(ms.to_int() else panic("a pace is finite"))
      }
    }
  }

  ends.filter(ms => ms > 0).min() else panic("the longest is above zero")
}

// Returns the time in the clip. It runs on from one lap into the next.
pub fn Playback.time(self, clip: Int) -> F64 {
  if @assets.clips[clip].footfalls.is_empty() { return F64(@clocks[clip]) }
  (from, to) = (landing(@assets.clips[clip], @steps), landing(@assets.clips[clip], @steps + 1))
  from + (to - from) * @share
}

// Returns the time of a gait's footfall, counting from its first left one.
fn landing(gait: Clip, number: Int) -> F64 {
  lap = gait.duration.ms()
  marks = Set.of(gait.footfalls.map(marker => (marker.at.ms() % lap, marker.foot)))
    .keys()
    .sorted_by(mark => mark.0)
  nth = number + if marks[0].1 == :left { 0 } else { 1 }
  F64(marks[nth % marks.size].0 + nth / marks.size * lap)
}

pub fn Playback.play(edit self, gesture: Int) { @gestures.push(Play { gesture }) }

pub fn Playback.stop(edit self, gesture: Int, ms: Int) {
  for edit play in @gestures {
    if play.gesture == gesture { play.stops.push((play.ms, ms)) }
  }
}

pub fn Playback.tick(edit self, ms: Int, speed: F32) -> Heard {
  eligible = @assets.transitions.filter(
    one => (one.from is none or one.from == @target) and one.min_speed <= speed < one.max_speed
  )

  if eligible.sorted_by(one => -one.priority).first() is some(winner) and winner.to != @target {
    @start_weights = List.filled_by(@start_weights.size, number => @own_weight(number))
    (@target, @fade_ms, @faded_ms) = (winner.to, winner.fade.ms(), 0)
  }

  var heard = Heard {}
  if ms == 0 { return heard }
  @speed = speed
  if @target >= @assets.clips.size and @weight(@target) == 0.0 {
    blend = @target - @assets.clips.size
    @paces[blend] = @goal_of(@assets.blends[blend], speed)
    @choose_leader(blend, 0.0)
  }

  var now = 0
  while now < ms {
    until = now + @even_ms(ms - now)
    @run(now, until, edit heard)
    now = until
  }

  for edit playing in @gestures {
    (gesture, was) = (playing.gesture, playing.ms)
    for cue in @assets.gestures[gesture].cues {
      if playing.stops.is_empty() and was < max(cue.at.ms(), 1) <= was + ms {
        after = F64(cue.at.ms() - was)
        heard.cues.push(HeardCue { source: :gesture(gesture), id: cue.id, after })
      }
    }

    playing.ms += ms
  }

  heard
}

// Plays a part of a tick in which the weights change evenly.
fn Playback.run(edit self, from: Int, to: Int, edit heard: Heard) {
  var gaits = List<(Int, F64)>(), gaits_weight = 0.0, ground_speed = 0.0
  for number in 0..@assets.clips.size {
    if @weight(number) == 0.0 { @clocks[number] = 0 }
    weight = mean_over(to - from, later => @weight(number, later))
    if weight == 0.0 { continue }
    if @is_gait(number) {
      gaits.push((number, weight))
      gaits_weight += weight
      ground_speed += mean_over(to - from, later => @ground_speed(number, later))
    } else {
      was = @time(number)
      @clocks[number] += to - from
      @hear_cues(number, was, F64(from), F64(to), edit heard)
    }
  }

  heard.distance += ground_speed * F64(to - from) / 1000.0
  var now = F64(from)
  while ground_speed > 0.0 and now < F64(to) {
    var length = 0.0
    for (number, weight) in gaits {
      gait = @assets.clips[number]
      lasts = landing(gait, @steps + 1) - landing(gait, @steps)
      length += F64(gait.distance) * lasts / F64(gait.duration.ms()) * weight / gaits_weight
    }

    step_ms = length / (ground_speed / gaits_weight) * 1000.0
    lands = now + (1.0 - @share) * step_ms
    until = min(lands, F64(to))
    voices = @voices(F64(to - from) / 2.0).map(gait => (gait, @time(gait)))
    if lands <= F64(to) {
      (@steps, @share) = (@steps + 1, 0.0)
      heard.footfalls.push((if @steps % 2 == 0 { :left } else { :right }, lands))
      for blend in 0..@paces.size { @choose_leader(blend, lands - F64(from)) }
    } else {
      @share += (until - now) / step_ms
    }

    for (gait, was) in voices { @hear_cues(gait, was, now, until, edit heard) }
    now = until
  }

  @paces = List.filled_by(@paces.size, blend => @pace(blend, F64(to - from)))
  @faded_ms += to - from
}

// Returns the gaits whose cues are reported.
fn Playback.voices(self, later: F64) -> Set<Int> {
  var voices = Set<Int>()
  for gait in 0..@assets.clips.size {
    if not @is_gait(gait) { continue }
    if @own_weight(gait, later) > 0.0 { voices.add(gait) }
    for blend, leader in @leaders {
      if @weight_through(blend, gait, later) > 0.0 { voices.add(leader) }
    }
  }

  voices
}

// The clip has played evenly from the time `was` to its present time, between `from` and `to`.
fn Playback.hear_cues(self, clip: Int, was: F64, from: F64, to: F64, edit heard: Heard) {
  lap = @assets.clips[clip].duration.ms()
  time = @time(clip)
  for (mark, id) in Set.of(@assets.clips[clip].cues.map(cue => (cue.at.ms() % lap, cue.id))) {
    var at = F64(mark)
    while at <= time {
      after = from + (to - from) * (at - was) / (time - was)
      grain = 0.001 * (to - from) / (time - was)
      if at > was {
        heard.cues.push(HeardCue { source: :clip(clip), id, after, grain })
      }

      at += F64(lap)
    }
  }
}
