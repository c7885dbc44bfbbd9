// Mixes one bone's transforms from tick to tick, and remembers which way around it's going.
//
// A mixed rotation is a weighted sum of quaternions, scaled to a length of 1. Since q and -q are
// the same rotation, each term's sign picks a way around. A fade picks the shorter way once, when
// it first shows, and the term keeps that sign however its rotation moves afterward. fade.stet
// says when one begins.

import vectors { Vec3 }
import ./fade { Fade }
import ./transform { Link, Quat, Transform, is_large_jump }

// One of the transforms to mix. Its id is the same on every tick. The weights add up to 1.
pub data Input { id: Int, weight: F64, transform: Transform, link: Link }

const zero = Quat { x: 0.0, y: 0.0, z: 0.0, w: 0.0 }

// The sum of two rotations gets this short when they're two thirds of a turn apart. A shorter one
// would whip around at the least change, and at a whole turn apart it would be zero.
const shortest_sum: F32 = 0.5

// The dot product of two rotations that are five sixths of a turn apart.
const longest_way: F32 = -0.866

// What's remembered of an input.
data Term {
  id: Int,
  weight: F64 = 0.0,
  rotation: Quat = zero,
  // How much of `rotation` is in the sum. It can be smaller than the weight, as when a fade comes
  // back to a clip from the other side.
  share: F64 = 0.0,
  // The sign with which the latest fade to this input adds to its share.
  way: F64 = 1.0,
  has_jumped: Bool = false,
}

fn Term.value(self) -> Quat { @rotation * F32(@share) }

fn Term.reverse(edit self) { (@share, @way) = (-@share, -@way) }

// Takes the shorter way from the sum.
fn Term.pick_way(edit self, sum: Quat) {
  @way = if sum.dot(@rotation) < 0.0 { -1.0 } else { 1.0 }
}

// Adds to the share by the term's way, and returns what that adds to the sum.
fn Term.gain(edit self, weight: F64) -> Quat {
  @share += @way * weight
  @rotation * F32(@way * weight)
}

// Moves on to the input's present rotation, so that the term's value changes smoothly if it can.
fn Term.follow(edit self, input: Input) {
  nearness = @rotation.dot(input.transform.rotation)
  if input.link == :flipped or (input.link == :unknown and nearness < 0.0) { @reverse() }
  @has_jumped = input.link == :unknown and is_large_jump(@rotation, input.transform.rotation)
  (@weight, @rotation) = (input.weight, input.transform.rotation)
}

pub type Route {
  terms: List<Term>,
  // The part of the sum that holds still, which is what's left of the pose at a restart.
  held: Quat = zero,
  // The latest tick's rotation.
  rotation: Quat = zero,
}

// Begins wholly at one input.
pub fn Route.at(id: Int) -> Route { Route { terms: [Term { id, weight: 1.0, share: 1.0 }] } }

// Leaves the route wholly at `inputs[at]`, for a tick in which a fade ends there and another
// begins.
pub fn Route.skip_to(edit self, inputs: [Input], at: Int) {
  require 0 <= at < inputs.size

  @match_terms(inputs)

  // The rotation's sign only runs on if its input's does.
  way = if inputs[at].link == :kept { @terms[at].way } else { 1.0 }
  for i, input in inputs {
    @terms[i] = Term { id: input.id, rotation: input.transform.rotation }
  }

  @terms[at] = Term { ..@terms[at], weight: 1.0, share: way, way }
  @held = zero
}

// Moves on by one tick, in which only the fade's input may have gained weight, and the others have
// lost it in proportion. Returns the link from the last tick's rotation to this one's.
pub fn Route.follow(edit self, inputs: [Input], fade: Fade) -> Link {
  require 0 <= fade.to < inputs.size

  Fade { to, is_new } = fade
  @match_terms(inputs)
  has_arrived = inputs[to].weight == 1.0
  kept = if has_arrived { 0.0 } else { (1.0 - inputs[to].weight) / (1.0 - @terms[to].weight) }
  var sum = @carry_over(inputs, kept)
  @rejoin_jumps(edit sum)

  edit goal = @terms[to]
  if is_new or goal.has_jumped { goal.pick_way(sum) }
  sum += goal.gain(1.0 - kept)
  if sum.dot(sum) < shortest_sum * shortest_sum { sum = @restart(to, kept) }

  // A fade that has ended leaves nothing behind, not even its sign.
  is_flipped = has_arrived and @terms[to].way < 0.0
  if is_flipped { @terms[to].reverse() }
  @rotation = if has_arrived { @terms[to].rotation } else { sum.unit() }
  link_of(inputs, is_new and has_arrived, is_flipped)
}

// These three steps are `inline` since they run for every bone that's fading.

// Gives each input a term at its own position. The inputs stay in order from tick to tick, though
// some may leave, and new ones may come at the end.
inline fn Route.match_terms(edit self, inputs: [Input]) {
  claim @terms.size == inputs.size

  for i, input in inputs {
    while i < @terms.size and @terms[i].id != input.id { _ = @terms.remove(i) }
    if i == @terms.size { @terms.push(Term { id: input.id }) }
  }

  @terms.truncate(inputs.size)
}

// Moves each term on to its input, and keeps this much of every share. Returns the sum of all but
// the terms that have jumped.
inline fn Route.carry_over(edit self, inputs: [Input], kept: F64) -> Quat {
  require @terms.size == inputs.size

  @held *= F32(kept)
  var sum = @held
  for i, edit term in @terms {
    term.follow(inputs[i])
    term.share *= kept
    if not term.has_jumped { sum += term.value() }
  }

  sum
}

// Adds each term that has jumped to the sum, by the shorter way.
inline fn Route.rejoin_jumps(edit self, edit sum: Quat) {
  for edit term in @terms {
    if not term.has_jumped { continue }
    if sum.dot(term.value()) < 0.0 { term.reverse() }
    sum += term.value()
  }
}

fn link_of(inputs: [Input], is_cut: Bool, is_flipped: Bool) -> Link {
  may_jump = is_cut or inputs.any(input => input.weight > 0.0 and input.link == :unknown)
  if may_jump { :unknown } else if is_flipped { :flipped } else { :kept }
}

// Begins the fade to a term again, from the last tick's rotation, and returns the new sum. The
// limit on the way keeps that sum's length above a quarter.
fn Route.restart(edit self, to: Int, kept: F64) -> Quat {
  require 0 <= to < @terms.size

  for edit term in @terms { term.share = 0.0 }
  @held = @rotation * F32(kept)
  edit goal = @terms[to]
  if @rotation.dot(goal.rotation) * F32(goal.way) < longest_way { goal.reverse() }
  goal.share = goal.way * (1.0 - kept)
  @held + goal.value()
}

// Returns the transform that comes of mixing the inputs that it last followed.
pub fn Route.mixed(self, inputs: [Input]) -> Transform {
  var translation = Vec3<F32>.zero(), scale = Vec3<F32>.zero()
  for input in inputs {
    translation += input.transform.translation * F32(input.weight)
    scale += input.transform.scale * F32(input.weight)
  }

  Transform { translation, rotation: @rotation, scale }
}
