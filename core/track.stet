// The keyframes of one bone.

import ./fault { Fault }
import ./transform { Chord, Link, Transform, is_large_jump }

// A bone's local pose at one time in a clip.
pub data Key { at: Duration, transform: Transform }

// The keys are in order of time. Two at the same time make a jump.
pub data Track { bone: Int, keys: List<Key> }

// Keys that have been checked, which give a pose for any time. `link` is between any two samples.
pub type Curve {
  keys: List<Key>,
  pub readonly link: Link = :kept,
  // Whether it turns right around, and so ends each lap with the opposite sign.
  pub readonly is_wheel: Bool = false,
} where keys.size > 0

pub fn Curve.constant(transform: Transform) -> Curve { Curve { keys: [Key { at: 0s, transform }] } }

fn Curve.new(keys: [Key], duration: Duration) -> Curve fails Fault {
  if keys.is_empty() { fail :no_keys }
  var checked = List<Key>()
  for key in keys {
    if not 0s <= key.at <= duration { fail :outside_clip }
    if checked.last() is some(last) and key.at < last.at { fail :keys_out_of_order }
    transform = key.transform.normalized() else fail :bad_transform
    checked.push(Key { ..key, transform })
  }

  Curve.through(checked)
}

// Gives each key the sign that's nearer to the one before, so that the samples' signs run on too.
fn Curve.through(take keys: List<Key>) -> Curve {
  require keys.size > 0

  var link = Link.kept
  for i in 1..keys.size {
    (from, to) = (keys[i - 1].transform.rotation, keys[i].transform.rotation)
    if from.dot(to) < 0.0 { keys[i].transform.rotation *= -1.0 }
    if keys[i - 1].at == keys[i].at and is_large_jump(from, to) { link = :unknown }
  }

  Curve { keys, link }
}

// Checks the tracks, and returns each bone's curve, or none for a bone that has no track.
pub fn curves_by_bone(tracks: [Track], bone_count: Size, duration: Duration) -> List<Curve?>
    fails Fault {
  claim if succeeds { result.size == bone_count }

  var curves = List<Curve?>.filled(bone_count, none)
  for track in tracks {
    if not 0 <= track.bone < bone_count { fail :unknown_bone }
    if curves[track.bone] is not none { fail :repeated_track }
    curves[track.bone] = Curve.new(track.keys, duration)
  }

  curves
}

// Returns the curve with its last key leading around to its first, for a clip that loops.
pub fn Curve.looped(self, duration: Duration) -> Curve {
  if @keys.size == 1 { return self }
  first = @keys[0]
  last = @keys[@keys.size - 1]
  var keys = @keys
  if first.at > 0s { keys.insert(0, Key { ..last, at: last.at - duration }) }
  if last.at < duration { keys.push(Key { ..first, at: first.at + duration }) }
  var curve = Curve.through(keys)

  // A lap may end in a jump. Even if a wheel's doesn't, its sign changes there.
  (end, start) = (curve.sample(duration).rotation, curve.sample(0s).rotation)
  curve.is_wheel = end.dot(start) < 0.0
  if curve.is_wheel or is_large_jump(end, start) { curve.link = :unknown }
  curve
}

// The first and last keys are held before and after their times.
pub fn Curve.sample(self, time: Duration) -> Transform {
  next = @first_key_after(time)
  if next == 0 { return @keys[0].transform }
  before = @keys[next - 1]
  after = @keys.get(next) else return before.transform
  before.transform.toward(after.transform, F32(ratio(time - before.at, after.at - before.at)))
}

// Returns the chord that the rotation follows from this time, and for how long. That's until the
// next key, or for `longest` if that's sooner.
pub fn Curve.chord_from(self, time: Duration, longest: Duration) -> (Chord, Duration) {
  next = @first_key_after(time)
  (before, after) = (@keys[max(next - 1, 0)], @keys[min(next, @keys.size - 1)])
  chord = Chord { from: before.transform.rotation, to: after.transform.rotation }
  lasts = if time < after.at { min(after.at - time, longest) } else { longest }
  (gap, done) = (after.at - before.at, time - before.at)
  if gap == 0s { return (chord, lasts) }
  (chord.between(ratio(done, gap), ratio(done + lasts, gap)), lasts)
}

// Most clips are baked at an even rate, and for those, a guess saves a binary search. It's
// `inline` since it has two callers, and without that, a tick pays for a call in every sample.
inline fn Curve.first_key_after(self, time: Duration) -> Int {
  last = @keys.size - 1
  if time < @keys[0].at { return 0 }
  if time >= @keys[last].at { return last + 1 }

  fraction = ratio(time - @keys[0].at, @keys[last].at - @keys[0].at)
  guess = (fraction * F64(last)).to_int_clamped(0, last - 1) + 1
  if @keys[guess - 1].at <= time < @keys[guess].at { return guess }
  @keys.partition_point(key => key.at <= time)
}

pub fn ratio(part: Duration, whole: Duration) -> F64 { F64(part.micros()) / F64(whole.micros()) }
