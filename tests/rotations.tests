// Plays random games on random rigs, and watches the bones' rotations.

import random { Rng }
import vectors { Vec4, vec4 }
import ../core/clip { Clip }
import ../core/gesture { Gesture }
import ../core/ladder { Blend, BlendPoint }
import ../core/library { Assets }
import ../core/samples { chain, degrees_between, fades_by_speed }
import ../core/track { Key, Track }
import ../core/transform { Quat, Transform }
import ./games { Action, Game, any_footfalls, perform }
import ./playback { Play, Playback }
import ./watching { glide, sweep }

type Rotation = Vec4<F64>

fn transform_of(q: Rotation) -> Transform {
  unit = q.normalize_or_zero().to_f32()
  Transform { rotation: Quat { x: unit.x, y: unit.y, z: unit.z, w: unit.w } }
}

// Rotations about just z meet half a turn apart far more often than others do.
fn any_rotation(edit rng: Rng, is_flat: Bool) -> Rotation {
  tilt = if is_flat { 0.0 } else { 1.0 }
  vec4(rng.normal() * tilt, rng.normal() * tilt, rng.normal(), rng.normal()).normalize_or_zero()
}

fn any_rotation_near(edit rng: Rng, center: Rotation, degrees: F64, is_flat: Bool) -> Rotation {
  toward = any_rotation(edit rng, is_flat)
  across = (toward - center * toward.dot(center)).normalize_or_zero()
  half = (degrees * rng.float().sqrt()).to_radians() / 2.0
  center * half.cos() + across * half.sin()
}

// What kind of rig and game to draw. A track's keys are within `reach` degrees of its center.
data Style {
  reach: F64,
  shares_center: Bool = false,
  has_jumps: Bool = false,
  has_wheels: Bool = false,
  // Stepped tracks have no center. They jump anywhere, and drift by `reach` at most between keys.
  is_stepped: Bool = false,
  fades: List<Int>,
  longest_tick: Int,
  tick_count: Int = 40,
  // A whole body has three bones, gestures with different masks, and mostly gaits for clips.
  is_whole_body: Bool = false,
}

// Runs the test both with one bone and with a whole body.
fn Style.on_each_body(self) -> Style { Style { ..self, is_whole_body: each(false, true) } }

const lap_ms = 1500
const clip_count = 4
const gesture_count = 3

// Keys at pairs of milliseconds and rotations. Except in a wheel or a stepped track, they all have
// the sign that's nearer to the center.
data Swing { keys: List<(Int, Rotation)> }

fn any_swing(edit rng: Rng, style: Style, center: Rotation, is_flat: Bool) -> Swing {
  times: List<Int> = if style.has_jumps { [0, 500, 500, 1000, lap_ms] } else { [0, 500, 1000] }
  var keys = List<(Int, Rotation)>()
  for ms in times {
    keys.push((ms, any_rotation_near(edit rng, center, style.reach, is_flat)))
  }

  if not style.has_jumps { keys.push((lap_ms, keys[0].1)) }
  Swing { keys }
}

// Turns right around on each lap.
fn any_wheel(edit rng: Rng, center: Rotation, is_flat: Bool) -> Swing {
  toward = any_rotation(edit rng, is_flat)
  across = (toward - center * toward.dot(center)).normalize_or_zero()
  keys = List.filled_by(4, third => {
    half = F64(third * 60).to_radians()
    (third * lap_ms / 3, center * half.cos() + across * half.sin())
  })

  Swing { keys }
}

fn any_stepped_swing(edit rng: Rng, style: Style, is_flat: Bool) -> Swing {
  var q = any_rotation(edit rng, is_flat), keys: List<(Int, Rotation)> = [(0, q)]
  for ms in 100..=lap_ms by 100 {
    if ms < lap_ms and rng.chance(0.8) { continue }
    if rng.chance(0.5) { q = any_rotation_near(edit rng, q, style.reach, is_flat) }
    keys.push((ms, q))
    if ms < lap_ms and rng.chance(0.6) {
      q = any_rotation_near(edit rng, q, 179.0, is_flat)
      keys.push((ms, q))
    }
  }

  Swing { keys }
}

fn Swing.is_wheel(self) -> Bool { @keys[0].1.dot(@keys[@keys.size - 1].1) < 0.0 }

// The time runs on from one lap into the next, and so does the rotation's sign.
fn Swing.at(self, time: F64) -> Rotation {
  ms = time.floor_mod(F64(lap_ms))
  next = @keys.find_where(key => F64(key.0) > ms) else panic("the time is inside the lap")
  (from, to) = (@keys[next - 1], @keys[next])
  q = from.1.mix(to.1, (ms - F64(from.0)) / F64(to.0 - from.0)).normalize_or_zero()
  if @is_wheel() and time.floor_mod(F64(2 * lap_ms)) >= F64(lap_ms) { -q } else { q }
}

// An asset may spell any key as q or as -q.
fn Swing.track(self, edit rng: Rng, bone: Int) -> Track {
  var keys = List<Key>()
  for (ms, q) in @keys {
    keys.push(Key { at: ms * 1ms, transform: transform_of(if rng.chance(0.5) { q } else { -q }) })
  }

  Track { bone, keys }
}

// Returns a speed whose transition leads to the clip.
fn speed_for(clip: Int) -> F32 { F32(clip) + 0.5 }

// A game, and the swings that its tracks were made from. For each bone, `swings` has the clips' and
// then the gestures'.
data SwingGame { game: Game, swings: List<List<Swing>> }

fn any_swing_game(seed: u32, style: Style) -> SwingGame {
  bones = chain(if style.is_whole_body { 3 } else { 1 })
  var rng = random.new(seed), swings = List.filled(bones.size, List<Swing>())
  is_flat = rng.chance(0.5)
  var centers = bones.map(_ => any_rotation(edit rng, is_flat))
  var assets = Assets { bones, clips: [], transitions: fades_by_speed(clip_count, 0s) }
  for edit transition in assets.transitions { transition.fade = style.any_fade(edit rng) }
  duration = lap_ms * 1ms
  for index in 0..clip_count + gesture_count {
    var tracks = List<Track>()
    for bone, edit center in centers {
      if not style.shares_center { center = any_rotation(edit rng, is_flat) }
      swings[bone].push(
        if style.has_wheels and rng.chance(0.5) {
          any_wheel(edit rng, center, is_flat)
        } else if style.is_stepped {
          any_stepped_swing(edit rng, style, is_flat)
        } else {
          any_swing(edit rng, style, center, is_flat)
        }
      )

      tracks.push(swings[bone][index].track(edit rng, bone))
    }

    if index >= clip_count {
      (fade_in, fade_out) = (style.any_fade(edit rng), style.any_fade(edit rng))
      mask = if style.is_whole_body { List.filled_by(3, _ => rng.below(3)) } else { [0] }
      assets.gestures.push(Gesture { duration, tracks, mask, fade_in, fade_out })
    } else if style.is_whole_body and rng.chance(0.7) {
      footfalls = any_footfalls(edit rng, duration)
      distance = F32(5.0 + 3.0 * rng.float())
      assets.clips.push(Clip { duration, tracks, footfalls, distance })
    } else {
      assets.clips.push(Clip { duration, tracks })
    }
  }

  var actions = List<Action>(), clip = 0
  calm = F64(style.tick_count) / 40.0
  for _ in 0..style.tick_count {
    if rng.chance(0.12 / calm) { actions.push(:play(rng.below(gesture_count))) }
    if rng.chance(0.3 / calm) { clip = rng.below(clip_count) }
    actions.push(:tick(1 + rng.below(style.longest_tick), speed_for(clip)))
  }

  SwingGame { game: Game { assets, first_clip: 0, actions }, swings }
}

// A stop takes as long as any other fade.
fn any_swing_game_with_stops(seed: u32, style: Style) -> SwingGame {
  var drawn = any_swing_game(seed, style.on_each_body())
  var actions = List<Action>(), rng = random.new(seed ^ 0x3333_3333)
  for action in drawn.game.actions {
    actions.push(action)
    while rng.chance(10.0 / F64(style.tick_count)) {
      actions.push(:stop(rng.below(gesture_count), style.any_fade(edit rng).ms()))
    }
  }

  drawn.game.actions = actions
  drawn
}

fn Style.any_fade(self, edit rng: Rng) -> Duration { @fades[rng.below(@fades.size)] * 1ms }

fn gentle() -> Style {
  Style { reach: 80.0, fades: [600, 750, 1000], longest_tick: 250 }
}

test "no bone snaps, whatever fades and gestures are under way" (seed: u32) {
  expect_no_snap(any_swing_game(seed, gentle().on_each_body()).game)
}

test "no bone snaps, whenever gestures are stopped" (seed: u32) {
  expect_no_snap(any_swing_game_with_stops(seed, gentle()).game)
}

fn expect_no_snap(game: Game) {
  var character = game.character()
  for action in game.actions {
    if action is :tick(ms, speed) {
      shown = copy character.frame().pose
      character.tick(0s, speed)
      expect character.frame().pose == shown
      glide(edit character, ms, speed)
    } else {
      perform(edit character, action)
    }
  }
}

test "fades and gestures that have ended leave no trace" (seed: u32) {
  game = if each(false, true) {
    any_swing_game_with_stops(seed, gentle()).game
  } else {
    any_swing_game(seed, gentle().on_each_body()).game
  }

  // The twin has the same timing, but only the first clip turns its bones.
  var bare = copy game
  for edit clip in bare.assets.clips[1..] { clip.tracks.clear() }
  var character = game.character(), twin = bare.character()
  for action in game.actions + List.filled(lap_ms / 50, Action.tick(50, speed_for(0))) {
    perform(edit character, action)
    if action is :tick(_, _) { perform(edit twin, action) }
  }

  expect character.frame().pose == twin.frame().pose
}

test "a rotation has a length of 1, however wild the keys and the ticks are" (seed: u32) {
  style = Style {
    reach: 360.0,
    has_jumps: each(false, true),
    fades: [0, 1, 300, 3000],
    longest_tick: each(30, 1000),
  }

  expect_valid_rotations(
    if each(false, true) {
      any_swing_game_with_stops(seed, style).game
    } else {
      any_swing_game(seed, style.on_each_body()).game
    }
  )
}

fn expect_valid_rotations(game: Game) {
  var character = game.character()
  for action in game.actions {
    perform(edit character, action)
    for bone in character.frame().pose {
      expect bone.rotation.dot(bone.rotation).is_near(1.0, 0.00001)
    }
  }
}

// A fade that has begun. `sign` is the way around that it took, and `weight` is what's left of it.
data Term { swing: Int, sign: F64, weight: F64 }

// Keeps every fade since the last restart, with the way that was shorter when it first showed.
data Fades {
  terms: List<Term> = [Term { swing: 0, sign: 1.0, weight: 1.0 }],
  // What's left of the rotation that was shown at the last restart.
  held: Rotation = Vec4<F64>.zero(),
  shown: Rotation = Vec4<F64>.zero(),
  // A sum that's shorter than this starts the fade again.
  shortest: F64,
  // Whether a stop or a jump has the fade pick its way again.
  is_interrupted: Bool = false,
  restarts: Int = 0,
  turns_back: Int = 0,
}

fn Fades.target(self) -> Int { @terms[@terms.size - 1].swing }

fn Fades.total(self, rotations: [Rotation]) -> Rotation {
  var sum = @held
  for term in @terms { sum += rotations[term.swing] * (term.sign * term.weight) }
  sum
}

// A swing that has jumped joins the rest by the shorter way.
fn Fades.rejoin(edit self, rotations: [Rotation], swing: Int) {
  var own = Vec4<F64>.zero()
  for term in @terms {
    if term.swing == swing { own += rotations[swing] * (term.sign * term.weight) }
  }

  is_longer = (@total(rotations) - own).dot(own) < 0.0
  for edit term in @terms {
    if term.swing == swing and is_longer { term.sign = -term.sign }
  }

  if @target() == swing { @is_interrupted = true }
}

// Keeps `kept` of what's showing, gives the rest to `to`, and returns the blend.
fn Fades.fade(edit self, rotations: [Rotation], to: Int, kept: F64) -> Rotation {
  if @target() != to or @is_interrupted {
    @is_interrupted = false
    sign = if @total(rotations).dot(rotations[to]) < 0.0 { -1.0 } else { 1.0 }
    @terms.push(Term { swing: to, sign, weight: 0.0 })
  }

  @held *= kept
  for edit term in @terms { term.weight *= kept }
  @terms[@terms.size - 1].weight += 1.0 - kept
  if @total(rotations).length() < @shortest {
    var sign = @terms[@terms.size - 1].sign
    left_to_go = 2.0 * (@shown.dot(rotations[to]) * sign).clamp(-1.0, 1.0).acos().to_degrees()
    if left_to_go > 300.0 { (sign, @turns_back) = (-sign, @turns_back + 1) }
    (@held, @terms) = (@shown * kept, [Term { swing: to, sign, weight: 1.0 - kept }])
    @restarts += 1
  }

  @shown = @total(rotations).normalize_or_zero()
  @shown
}

// A gesture, which stays in the model after it ends. It fades in and out as two terms.
data Layered { play: Play, weight: F64 = 0.0, fades: Fades }

// One bone's rotation. `swings` has the bone's in each clip, and then in each gesture.
data RotationModel {
  bone: Int,
  swings: List<Swing>,
  playback: Playback,
  clips: Fades,
  left_ms: Int = 0,
  gestures: List<Layered> = [],
  last_rotations: List<Rotation> = [],
}

// A sum that's shorter than `shortest` starts a fade again.
fn RotationModel.new(drawn: SwingGame, bone: Int, shortest: F64) -> RotationModel {
  playback = Playback.new(drawn.game.assets, drawn.game.first_clip)
  RotationModel { bone, swings: drawn.swings[bone], playback, clips: Fades { shortest } }
}

// Returns the clips' fades, and each play's.
fn RotationModel.all_fades(self) -> List<Fades> { @gestures.map(one => one.fades) + [@clips] }

fn RotationModel.play(edit self, gesture: Int) {
  if not @playback.assets.gestures[gesture].mask.has(@bone) { return }
  @gestures.push(Layered { play: Play { gesture }, fades: Fades { shortest: @clips.shortest } })
}

fn RotationModel.stop(edit self, number: Int, ms: Int) {
  for edit one in @gestures {
    if one.play.gesture != number { continue }
    if one.play.ms + ms < one.play.end(@playback.assets.gestures[number]) {
      one.fades.is_interrupted = true
    }

    one.play.stops.push((one.play.ms, ms))
  }
}

fn RotationModel.tick(edit self, ms: Int, speed: F32) -> Rotation {
  _ = @playback.tick(ms, speed)
  if @playback.target != @clips.target() { @left_ms = @playback.fade_ms }
  kept = if ms >= @left_ms { 0.0 } else { 1.0 - F64(ms) / F64(@left_ms) }
  @left_ms = max(@left_ms - ms, 0)

  rotations = List.filled_by(clip_count, clip => @swings[clip].at(@playback.time(clip)))

  // A tick that turns a wheel by more than 60° counts as a jump.
  for clip, last in replace(edit @last_rotations, rotations) {
    if @swings[clip].is_wheel() and last.dot(rotations[clip]).abs() < 0.866 {
      @clips.rejoin(rotations, clip)
    }
  }

  var shown = @clips.fade(rotations, @playback.target, kept)
  for edit one in @gestures {
    edit play = one.play
    gesture = @playback.assets.gestures[play.gesture]
    (rise, fall, was) = (gesture.fade_in.ms(), gesture.fade_out.ms(), play.ms)
    play.ms = min(play.ms + ms, lap_ms)
    both = [shown, @swings[clip_count + play.gesture].at(F64(min(play.ms, lap_ms - 1)))]
    if play.stops.is_empty() and was < rise <= lap_ms - fall < play.ms {
      _ = one.fades.fade(both, 1, 0.0)
      one.weight = 1.0
    }

    weight = play.weight(gesture)
    shown = if weight == 0.0 or weight == 1.0 {
      one.fades.fade(both, if weight == 1.0 { 1 } else { 0 }, 0.0)
    } else if weight == one.weight {
      one.fades.fade(both, one.fades.target(), 1.0)
    } else if weight > one.weight {
      one.fades.fade(both, 1, (1.0 - weight) / (1.0 - one.weight))
    } else {
      one.fades.fade(both, 0, weight / one.weight)
    }

    one.weight = weight
  }

  shown
}

// `miss` is the most degrees by which the library and the model differed.
data Comparison { miss: F32, restarts: Int, turns_back: Int }

fn compare(drawn: SwingGame, bone: Int, shortest: F64) -> Comparison {
  var character = drawn.game.character(), model = RotationModel.new(drawn, bone, shortest)
  var miss: F32 = 0.0
  for action in drawn.game.actions {
    perform(edit character, action)
    match action {
      :play(gesture) => model.play(gesture)
      :stop(gesture, ms) => model.stop(gesture, ms)
      :tick(ms, speed) => {
        expected = transform_of(model.tick(ms, speed))
        degrees = degrees_between(character.frame().pose[bone], expected)
        expect degrees.is_finite()
        miss = max(miss, degrees)
      }
    }
  }

  fades = model.all_fades()
  Comparison {
    miss,
    restarts: fades.sum(one => one.restarts),
    turns_back: fades.sum(one => one.turns_back),
  }
}

// The sum of two rotations that are 240° apart has a length of 0.5. When one is within a rounding
// error of that, the library's F32s may put the restart a tick to either side of the model's.
fn compare_with_model(drawn: SwingGame) -> List<Comparison> {
  List.filled_by(drawn.swings.size, bone => {
    var comparison = compare(drawn, bone, 0.5)
    for error in [2e-7, -2e-7, 1e-6, -1e-6] {
      if comparison.miss >= 0.01 { comparison = compare(drawn, bone, 0.5 + error) }
    }

    expect comparison.miss < 0.01
    comparison
  })
}

test "each fade keeps to the way that was shorter when it first showed" (seed: u32) {
  _ = compare_with_model(any_swing_game(seed, gentle().on_each_body()))
}

// A gesture has the same weight on both sides of its peak, as its rotations get too far apart.
expect compare_with_model(any_swing_game(4169945953, gentle()))[0].restarts > 0

// The ticks are short enough that they seldom turn a bone by 60°, which counts as a jump.
fn spinning() -> Style {
  Style {
    reach: 80.0,
    has_wheels: true,
    fades: [700, 1500, 3000],
    longest_tick: 12,
    tick_count: 700,
  }
}

test "a fade whose rotations drift too far apart starts again from what's shown" (seed: u32) {
  _ = compare_with_model(any_swing_game(seed, spinning().on_each_body()))
}

// A gait's uneven steps turn a wheel by 65° in one tick.
expect compare_with_model(any_swing_game(196609, Style { ..spinning(), is_whole_body: true })).size
  == 3

test "a stop picks its way and keeps to it, as any other fade does" (seed: u32) {
  _ = compare_with_model(any_swing_game_with_stops(seed, each(gentle(), spinning())))
}

test "the games with wheels do start fades again, and some of those turn back" {
  games = List.filled_by(200, seed => compare_with_model(any_swing_game(u32(seed), spinning()))[0])
  expect games.count(game => game.restarts > 0) >= 100
  expect games.count(game => game.turns_back > 0) >= 10
}

// Here every sign in the model is 1, so it's a plain weighted average.
test "rotations that stay well under half a turn apart are just averaged" (seed: u32) {
  style = Style {
    reach: 74.0,
    shares_center: true,
    has_jumps: true,
    fades: [0, 40, 300, 1000],
    longest_tick: each(30, 300, 2000),
  }

  expect compare_with_model(any_swing_game(seed, style.on_each_body()))
    .all(bone => bone.restarts == 0)
}

// Has the game's transitions head for blends of its clips, in place of the first three clips.
// Clip 0 stands, and the rest are gaits.
fn SwingGame.with_blends(self, seed: u32) -> SwingGame {
  var game = @game, rng = random.new(seed ^ 0x5555_5555)
  for number, edit clip in game.assets.clips {
    clip.footfalls = if number == 0 { [] } else { any_footfalls(edit rng, clip.duration) }
    clip.distance = if number == 0 { 0.0 } else { F32(5.0 + 3.0 * rng.float()) }
  }

  for edit transition in game.assets.transitions[..3] {
    var gaits: List<Int> = [1, 2, 3]
    rng.shuffle(edit gaits)
    numbers = if rng.chance(0.7) { [0] + gaits } else { gaits }
    points = List.filled_by(numbers.size, i => BlendPoint { clip: numbers[i], speed: F32(i) })
    transition.to = clip_count + game.assets.blends.size
    game.assets.blends.push(Blend { acceleration: 2.0, points })
  }

  SwingGame { ..self, game }
}

test "no bone snaps in a blend, however abruptly the speed changes" (seed: u32, is_alone: Bool) {
  // Rotations that are within 60° of their centers stay within 300° of each other.
  game =
    any_swing_game(seed, Style { ..gentle(), reach: 60.0 }.on_each_body()).with_blends(seed).game
  var character = if is_alone { game.in_lone_blend().character() } else { game.character() }
  for action in game.actions {
    if action is :tick(ms, speed) {
      sweep(edit character, ms, speed, 1.0)  // Uneven steps may turn a bone fast.
    } else {
      perform(edit character, action)
    }
  }
}

// Returns the rotations of the two points that are showing, with their weights, or of just one.
fn neighbors(swings: [Swing], playback: Playback) -> List<(Rotation, F64)> {
  playback.assets.blends[0].points
    .map(point => (swings[point.clip].at(playback.time(point.clip)), playback.weight(point.clip)))
    .filter(((_, weight)) => weight > 0.0)
}

test "a lone blend mixes its neighbors by one way around, which only the assets decide" (
  seed: u32,
) {
  style = Style { ..gentle(), reach: 74.0, shares_center: each(false, true), longest_tick: 700 }
  drawn = any_swing_game(seed, style.on_each_body()).with_blends(seed)
  game = drawn.game.in_lone_blend()
  var character = game.character(), playback = Playback.new(game.assets, game.first_clip)

  // For each bone and slower point, these signs have been seen to be wrong.
  var ruled_out = Set<(Int, Int, Int)>()
  for action in game.actions {
    :tick(ms, speed) = action else continue
    perform(edit character, action)
    _ = playback.tick(ms, speed)
    slower = (playback.paces[0] / 1000.0).to_int() else panic("a pace is finite")
    for bone, shown in character.frame().pose {
      both = neighbors(drawn.swings[bone], playback)
      for sign in [1, -1] {
        var sum = both[0].0 * both[0].1
        if both.get(1) is some((rotation, weight)) { sum += rotation * (weight * F64(sign)) }
        if not degrees_between(shown, transform_of(sum)) < 0.1 {
          ruled_out.add((bone, slower, sign))
        }
      }

      // Rotations about one center never pass half a turn apart, so they take the shorter way.
      expect not ruled_out.has((bone, slower, 1))
        or (not style.shares_center and not ruled_out.has((bone, slower, -1)))
    }
  }
}

test "a blend's rotation has a length of 1, however wild the keys and the ticks are" (seed: u32) {
  style = Style {
    reach: 360.0,
    has_jumps: each(false, true),
    has_wheels: true,
    fades: [0, 1, 300, 3000],
    longest_tick: each(30, 1000),
  }

  expect_valid_rotations(any_swing_game(seed, style.on_each_body()).with_blends(seed).game)
}

// A bone's rotations in two neighboring points.
data Pair { slower: Rotation, faster: Rotation }

fn Pair.nearness(self) -> F64 { @slower.dot(@faster) }

fn Pair.has_jumped(self, from: Pair, degrees: F64) -> Bool {
  min(@slower.dot(from.slower), @faster.dot(from.faster)) < (degrees.to_radians() / 2.0).cos()
}

// Returns times in order, with one on each side of any stepped key that's in the stretch.
fn times_through(from: F64, to: F64) -> List<F64> {
  List
    .filled_by(lap_ms * 7 / 20, i => F64(i * 20))
    .flat_map(ms => [ms - 1e-9, ms + 1e-9])
    .filter(ms => from < ms < to)
}

// Returns every run of rotations that two clips can play side by side.
fn runs_of(assets: Assets, swings: [Swing], slower: Int, faster: Int) -> List<List<Pair>> {
  (ours, theirs) = (swings[slower], swings[faster])
  if assets.clips[slower].footfalls.is_empty() {
    lap = times_through(0.0, F64(lap_ms + 1))
    return lap.map(a => lap.map(b => Pair { slower: ours.at(a), faster: theirs.at(b) }))
      + lap.map(b => lap.map(a => Pair { slower: ours.at(a), faster: theirs.at(b) }))
  }

  var begun = Playback.new(assets, 0), ended = copy begun, run = List<Pair>()
  for step in 0..=12 {
    (begun.steps, ended.steps) = (step, step + 1)
    (a, a_ms) = (begun.time(slower), ended.time(slower) - begun.time(slower))
    (b, b_ms) = (begun.time(faster), ended.time(faster) - begun.time(faster))
    shares = times_through(a, a + a_ms).map(ms => (ms - a) / a_ms)
      + times_through(b, b + b_ms).map(ms => (ms - b) / b_ms)
    for share in shares.sorted() {
      run.push(Pair { slower: ours.at(a + a_ms * share), faster: theirs.at(b + b_ms * share) })
    }
  }

  [run]
}

// Whether it passes half a turn apart, or comes close to it, other than by a jump of over 60°.
fn may_pass_between_jumps(run: [Pair]) -> Bool {
  any i in 1..run.size {
    run[i].nearness().abs() < 0.01
      or (run[i].nearness() * run[i - 1].nearness() < 0.0
        and not run[i].has_jumped(run[i - 1], 60.1))
  }
}

// Holds a blend of stepped tracks halfway between two of its points, and watches one bone. Returns
// how often the bone had to change sides.
fn watch_stepped_blend(seed: u32, lower: Int) -> Int {
  drawn =
    any_swing_game(seed, Style { ..gentle(), reach: 50.0, is_stepped: true }).with_blends(seed)
  (game, swings) = (drawn.game.in_lone_blend(), drawn.swings[0])
  points = game.assets.blends[0].points
  keeps_a_side = runs_of(game.assets, swings, points[lower].clip, points[lower + 1].clip)
    .any(run => may_pass_between_jumps(run))
  has_wheel = points[lower..lower + 2].any(point => swings[point.clip].is_wheel())

  var character = game.character(), last: (Pair, Bool)? = none, changes = 0
  var playback = Playback.new(game.assets, game.first_clip)
  for ms in [1001] + List.filled(1000, 4) {
    character.tick(ms * 1ms, speed_for(lower))
    _ = playback.tick(ms, speed_for(lower))
    [(slower, _), (faster, _)] = neighbors(swings, playback) else panic("two points are showing")
    (pair, shown) = (Pair { slower, faster }, character.frame().pose[0])

    // The model's times are rounded differently, so it can't say which side of a key this is.
    times = points[lower..lower + 2].map(point => playback.time(point.clip))
    if times.any(time => (time + 0.01).floor_mod(100.0) < 0.02) { continue }

    is_negated = degrees_between(shown, transform_of(slower - faster)) < 90.0
    if (has_wheel or not keeps_a_side) and pair.nearness().abs() > 0.001 {
      expect is_negated == (pair.nearness() < 0.0)
    }

    if last is some((was, was_negated)) and is_negated != was_negated and not has_wheel {
      expect pair.has_jumped(was, 50.0)
      changes += 1
    }

    last = (pair, is_negated)
  }

  changes
}

test "a blend changes sides only at a large jump, and takes the shorter way if that's enough" (
  seed: u32,
) {
  _ = watch_stepped_blend(seed, each(0, 1))
}

test "the drawn blends of stepped tracks include some that have to change sides" {
  expect List.filled_by(100, seed => watch_stepped_blend(u32(seed), seed % 2)).count(n => n > 0)
    >= 5
}
