// Blends, which hold a character between clips according to its speed.

import ./clip { Loop }
import ./fault { Fault }
import ./sides { Sides }
import ./transform { Link, Transform }

// The speed at which a blend shows just this clip.
pub data BlendPoint { clip: Int, speed: F32 }

// A blend has a pace, which follows the ticks' speed. The points on either side of it share the
// pose.
pub data Blend {
  // The most that the pace changes in a second.
  acceleration: F32,
  // There are two or more, with different clips and rising speeds. The clips are gaits, except that
  // the first may be a standing clip, without footfalls, at speed 0.
  points: List<BlendPoint>,
}

// A blend that has been checked.
pub type Ladder {
  pub readonly acceleration: F32,
  pub readonly points: List<BlendPoint>,
  // Whether the first point is a standing clip.
  has_stand: Bool,
  // There's one for each bone.
  sides: List<Sides>,
} where points.size >= 2
  claim every side in @sides { side.points.size == @points.size }
  claim have_rising_speeds(@points), @acceleration > 0.0, @acceleration.is_finite()

spec fn have_rising_speeds(points: [BlendPoint]) -> Bool {
  every point in points { point.speed >= 0.0 and point.speed.is_finite() }
    and every i in 1..points.size { points[i - 1].speed < points[i].speed }
}

// Whether the blend's points name clips that exist, and it has a side for every bone.
pub spec fn Ladder.fits(self, clip_count: Int, bone_count: Int) -> Bool {
  @sides.size == bone_count and every point in @points { 0 <= point.clip < clip_count }
}

spec fn Blend.is_allowed(self, clips: [Loop]) -> Bool {
  @acceleration > 0.0
    and @acceleration.is_finite()
    and @points.size >= 2
    and have_rising_speeds(@points)
    and every i, point in @points {
      0 <= point.clip < clips.size
        and (clips[point.clip].gait is not none or (i == 0 and point.speed == 0.0))
        and every earlier in 0..i { @points[earlier].clip != point.clip }
    }
}

pub spec fn Ladder.is_from(self, blend: Blend) -> Bool {
  identical(@acceleration, blend.acceleration) and identical(@points, blend.points)
}

pub fn Ladder.new(blend: Blend, clips: [Loop], bone_count: Size) -> Ladder fails Fault {
  proved require every clip in clips { clip.curves.size == bone_count }

  claim succeeds == blend.is_allowed(clips)
  claim if succeeds {
    result.is_from(blend) and result.fits(clips.size, bone_count)
  }

  Blend { acceleration, points } = blend
  if not (acceleration > 0.0 and acceleration.is_finite()) { fail :bad_acceleration }
  if points.size < 2 { fail :too_few_points }

  var seen = Set<Int>()
  for i, BlendPoint { clip, speed } in points {
    invariant every number: Int {
      seen.has(number) == any j in 0..i { points[j].clip == number }
    }

    if not (speed >= 0.0 and speed.is_finite()) { fail :bad_speed }
    if i > 0 and speed <= points[i - 1].speed { fail :speeds_out_of_order }
    if not 0 <= clip < clips.size { fail :unknown_clip }
    if seen.has(clip) { fail :repeated_clip }
    if clips[clip].gait is none and (i > 0 or speed != 0.0) { fail :misplaced_stand }
    seen.add(clip)
  }

  has_stand = clips[points[0].clip].gait is none
  numbers = points.map(point => point.clip)
  sides = List.filled_by(bone_count, bone => Sides.new(clips, numbers, bone))
  Ladder { acceleration, points, has_stand, sides }
}

// A speed in millionths. An acceleration times a count of microseconds then adds to it with no
// rounding, for any ordinary numbers, so a pace reaches a point on time however it's ticked.
pub type Pace = F64

fn pace_of(speed: F32) -> Pace { F64(speed) * 1e6 }

// Whether the pace is within the points' speeds.
pub spec fn Ladder.holds(self, pace: Pace) -> Bool {
  F64(@points[0].speed) * 1e6 <= pace <= F64(@points[@points.size - 1].speed) * 1e6
}

// Returns the speed at which its gaits play. Next to a standing clip they keep their usual rate,
// and take shorter steps.
pub fn Ladder.gait_speed(self, speed: F32) -> F32 {
  if @has_stand { max(speed, @points[1].speed) } else { speed }
}

// Returns the speed that the pace follows. A speed that decays never quite gets to 0, so with a
// standing clip, one below a hundredth of the second point's counts as 0.
fn Ladder.counted_speed(self, speed: F32) -> F32 {
  if @has_stand and speed < @points[1].speed / 100.0 { 0.0 } else { speed }
}

// Returns the fastest that its gaits could play in a tick that begins at this pace.
pub fn Ladder.top_speed(self, pace: Pace, speed: F32) -> F32 {
  if pace == 0.0 and @counted_speed(speed) == 0.0 { 0.0 } else { @gait_speed(speed) }
}

// Returns the pace that a steady speed leads to.
pub fn Ladder.settled_pace(self, speed: F32) -> Pace {
  proved require speed >= 0.0

  claim @holds(result)

  pace_of(@counted_speed(speed).clamp(@points[0].speed, @points[@points.size - 1].speed))
}

pub fn Ladder.pace_after(self, pace: Pace, speed: F32, time: Duration) -> Pace {
  proved require @holds(pace), speed >= 0.0, time >= 0s

  claim @holds(result)

  change = F64(@acceleration) * F64(time.micros())
  @settled_pace(speed).clamp(pace - change, pace + change)
}

// Returns how long the points' shares go on changing evenly, up to `longest`. That's until the pace
// settles or meets a point. The microsecond in which it does so is left as a stretch of its own.
pub fn Ladder.steady_time(self, pace: Pace, speed: F32, longest: Duration) -> Duration {
  proved require longest > 0s, speed >= 0.0

  claim 0s < result <= longest

  goal = @settled_pace(speed)
  if pace == goal { return longest }
  turn = if pace < goal {
    min(goal, pace_of(@points[@lower_point(pace) + 1].speed))
  } else {
    below = @points[1..].partition_point(point => pace_of(point.speed) < pace)
    max(goal, pace_of(@points[below].speed))
  }

  ((turn - pace).abs() / F64(@acceleration)).to_int_clamped(1, longest.micros()) * 1us
}

// Returns the position of the slower of the two points that are on either side of the pace.
pub fn Ladder.lower_point(self, pace: Pace) -> Int {
  claim 0 <= result < @points.size - 1

  @points[1..@points.size - 1].partition_point(point => pace_of(point.speed) <= pace)
}

// Returns how far the pace is from the point at `lower` to the next, which is that one's share.
// A pace that's beyond them gives 0 or 1.
pub fn Ladder.upper_share(self, lower: Int, pace: Pace) -> F64 {
  proved require 0 <= lower < @points.size - 1, @holds(pace)

  claim 0.0 <= result <= 1.0

  (low, high) = (pace_of(@points[lower].speed), pace_of(@points[lower + 1].speed))
  if pace <= low { return 0.0 }
  if pace >= high { 1.0 } else { (pace - low) / (high - low) }
}

pub fn Ladder.share_of(self, clip: Int, pace: Pace) -> F64 {
  proved require @holds(pace)

  claim if @points.all(point => point.clip != clip) { result == 0.0 }

  lower = @lower_point(pace)
  share = @upper_share(lower, pace)
  if clip == @points[lower].clip { return 1.0 - share }
  if clip == @points[lower + 1].clip { share } else { 0.0 }
}

// Returns the clip of the gait whose speed is nearest the pace. The slower wins a tie.
pub fn Ladder.nearest_gait(self, pace: Pace) -> Int {
  claim any point in @points { point.clip == result }

  lower = @lower_point(pace)
  (slower, faster) = (@points[lower], @points[lower + 1])
  if @has_stand and lower == 0 { return faster.clip }

  // Halfway is rounded as a speed is, or 2.7 would be nearer to 4 than to 1.4.
  halfway = F32((F64(slower.speed) + F64(faster.speed)) / 2.0)
  is_faster = pace > pace_of(halfway) or pace == pace_of(faster.speed)
  if is_faster { faster.clip } else { slower.clip }
}

// All that a blend's pose depends on: two neighboring points, and the times in their clips.
pub data Stance { lower: Int, upper_share: F64, lower_time: Duration, upper_time: Duration }

// This runs for every bone in every tick. Without `simd`, the compiler builds it with no vector
// instructions, and a tick is slower.
pub simd fn Ladder.sample(self, clips: [Loop], bone: Int, stance: Stance) -> Transform {
  proved require 0 <= bone < @sides.size, 0 <= stance.lower < @points.size - 1
  proved require every point in @points {
    0 <= point.clip < clips.size and bone < clips[point.clip].curves.size
  }

  (lower, upper) = (stance.lower, stance.lower + 1)
  slower = clips[@points[lower].clip].curves[bone]
  faster = clips[@points[upper].clip].curves[bone]
  var from = slower.sample(stance.lower_time), to = faster.sample(stance.upper_time)
  from.rotation *= @sides[bone].points[lower].sign
  to.rotation *= @sides[bone].points[upper].sign
  if stance.upper_share == 0.0 { return from }
  if stance.upper_share == 1.0 { return to }

  if @sides[bone].points[upper].way.flips(from.rotation, to.rotation) { to.rotation *= -1.0 }
  from.toward_as_signed(to, F32(stance.upper_share))
}

// Returns the link between any two of the bone's samples.
pub fn Ladder.link(self, bone: Int) -> Link {
  proved require 0 <= bone < @sides.size

  @sides[bone].link
}
