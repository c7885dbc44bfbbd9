// Plays random blends by themselves, and watches which way around each bone goes.

import ../../core/library { Assets }
import ../../core/samples { degrees_between }
import ../games { perform }
import ../playback_model { Playback }
import ./swings { Rotation, Style, Swing, any_swing_game, gentle, lap_ms, speed_for, transform_of }

// Returns the rotations of the two points that are showing, with their weights, or of just one.
fn neighbors(swings: [Swing], playback: Playback) -> List<(Rotation, F64)> {
  playback.assets.blends[0].points
    .map(point => (swings[point.clip].at(playback.time(point.clip)), playback.weight(point.clip)))
    .filter(((_, weight)) => weight > 0.0)
}

test "a lone blend mixes its neighbors by one way around, which only the assets decide" (
  seed: u32,
) {
  style = Style { ..gentle(), reach: 74.0, shares_center: each(false, true), longest_tick: 700 }
  drawn = any_swing_game(seed, style.on_each_body()).with_blends(seed)
  game = drawn.game.in_lone_blend()
  var character = game.character(), playback = Playback.new(game.assets, game.first_state)

  // For each bone and slower point, these signs have been seen to be wrong.
  var ruled_out = Set<(Int, Int, Int)>()
  for action in game.actions {
    :tick(ms, speed) = action else continue
    perform(edit character, action)
    _ = playback.tick(ms, speed)
    slower = (playback.paces[0] / 1000.0).to_int() else panic("a pace is finite")
    for bone, shown in character.frame().pose {
      both = neighbors(drawn.swings[bone], playback)
      for sign in [1, -1] {
        var sum = both[0].0 * both[0].1
        if both.get(1) is some((rotation, weight)) { sum += rotation * (weight * F64(sign)) }
        if not degrees_between(shown, transform_of(sum)) < 0.1 {
          ruled_out.add((bone, slower, sign))
        }
      }

      // Rotations about one center never pass half a turn apart, so they take the shorter way.
      expect not ruled_out.has((bone, slower, 1))
        or (not style.shares_center and not ruled_out.has((bone, slower, -1)))
    }
  }
}

// A bone's rotations in two neighboring points.
data Pair { slower: Rotation, faster: Rotation }

fn Pair.nearness(self) -> F64 { @slower.dot(@faster) }

fn Pair.has_jumped(self, from: Pair, degrees: F64) -> Bool {
  min(@slower.dot(from.slower), @faster.dot(from.faster)) < (degrees.to_radians() / 2.0).cos()
}

// Returns times in order, with one on each side of any stepped key that's in the stretch.
fn times_through(from: F64, to: F64) -> List<F64> {
  List
    .filled_by(lap_ms * 7 / 20, i => F64(i * 20))
    .flat_map(ms => [ms - 1e-9, ms + 1e-9])
    .filter(ms => from < ms < to)
}

// Returns every run of rotations that two clips can play side by side.
fn runs_of(assets: Assets, swings: [Swing], slower: Int, faster: Int) -> List<List<Pair>> {
  (ours, theirs) = (swings[slower], swings[faster])
  if assets.clips[slower].footfalls.is_empty() {
    lap = times_through(0.0, F64(lap_ms + 1))
    return lap.map(a => lap.map(b => Pair { slower: ours.at(a), faster: theirs.at(b) }))
      + lap.map(b => lap.map(a => Pair { slower: ours.at(a), faster: theirs.at(b) }))
  }

  var begun = Playback.new(assets, 0), ended = copy begun, run = List<Pair>()
  for step in 0..=12 {
    (begun.steps, ended.steps) = (step, step + 1)
    (a, a_ms) = (begun.time(slower), ended.time(slower) - begun.time(slower))
    (b, b_ms) = (begun.time(faster), ended.time(faster) - begun.time(faster))
    shares = times_through(a, a + a_ms).map(ms => (ms - a) / a_ms)
      + times_through(b, b + b_ms).map(ms => (ms - b) / b_ms)
    for share in shares.sorted() {
      run.push(Pair { slower: ours.at(a + a_ms * share), faster: theirs.at(b + b_ms * share) })
    }
  }

  [run]
}

// Whether it passes half a turn apart, or comes close to it, other than by a jump of over 60°.
fn may_pass_between_jumps(run: [Pair]) -> Bool {
  any i in 1..run.size {
    run[i].nearness().abs() < 0.01
      or (run[i].nearness() * run[i - 1].nearness() < 0.0
        and not run[i].has_jumped(run[i - 1], 60.1))
  }
}

// Holds a blend of stepped tracks halfway between two of its points, and watches one bone. Returns
// how often the bone had to change sides.
fn watch_stepped_blend(seed: u32, lower: Int) -> Int {
  drawn =
    any_swing_game(seed, Style { ..gentle(), reach: 50.0, is_stepped: true }).with_blends(seed)
  (game, swings) = (drawn.game.in_lone_blend(), drawn.swings[0])
  points = game.assets.blends[0].points
  keeps_a_side = runs_of(game.assets, swings, points[lower].clip, points[lower + 1].clip)
    .any(run => may_pass_between_jumps(run))
  has_wheel = points[lower..lower + 2].any(point => swings[point.clip].is_wheel())

  var character = game.character(), last: (Pair, Bool)? = none, changes = 0
  var playback = Playback.new(game.assets, game.first_state)
  for ms in [1001] + List.filled(1000, 4) {
    character.tick(ms * 1ms, speed_for(lower))
    _ = playback.tick(ms, speed_for(lower))
    [(slower, _), (faster, _)] = neighbors(swings, playback) else panic("two points are showing")
    (pair, shown) = (Pair { slower, faster }, character.frame().pose[0])

    // The model's times are rounded differently, so it can't say which side of a key this is.
    times = points[lower..lower + 2].map(point => playback.time(point.clip))
    if times.any(time => (time + 0.01).floor_mod(100.0) < 0.02) { continue }

    is_negated = degrees_between(shown, transform_of(slower - faster)) < 90.0
    if (has_wheel or not keeps_a_side) and pair.nearness().abs() > 0.001 {
      expect is_negated == (pair.nearness() < 0.0)
    }

    if last is some((was, was_negated)) and is_negated != was_negated and not has_wheel {
      expect pair.has_jumped(was, 50.0)
      changes += 1
    }

    last = (pair, is_negated)
  }

  changes
}

test "a blend changes sides only at a large jump, and takes the shorter way if that's enough" (
  seed: u32,
) {
  _ = watch_stepped_blend(seed, each(0, 1))
}

test "the drawn blends of stepped tracks include some that have to change sides" {
  expect List.filled_by(100, seed => watch_stepped_blend(u32(seed), seed % 2)).count(n => n > 0)
    >= 5
}
