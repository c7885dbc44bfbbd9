// Plays random games with no model, and checks that the rotations are smooth and valid.

import ../games { Action, Game, perform }
import ../watching { glide, sweep }
import ./swings { Style, any_swing_game, any_swing_game_with_stops, gentle, lap_ms, speed_for }

test "no bone snaps, whatever fades and gestures are under way" (seed: u32) {
  expect_no_snap(any_swing_game(seed, gentle().on_each_body()).game)
}

test "no bone snaps, whenever gestures are stopped" (seed: u32) {
  expect_no_snap(any_swing_game_with_stops(seed, gentle()).game)
}

fn expect_no_snap(game: Game) {
  var character = game.character()
  for action in game.actions {
    if action is :tick(ms, speed) {
      shown = copy character.frame().pose
      character.tick(0s, speed)
      expect character.frame().pose == shown
      glide(edit character, ms, speed)
    } else {
      perform(edit character, action)
    }
  }
}

test "no bone snaps in a blend, however abruptly the speed changes" (seed: u32, is_alone: Bool) {
  // Rotations that are within 60° of their centers stay within 300° of each other.
  game =
    any_swing_game(seed, Style { ..gentle(), reach: 60.0 }.on_each_body()).with_blends(seed).game
  var character = if is_alone { game.in_lone_blend().character() } else { game.character() }
  for action in game.actions {
    if action is :tick(ms, speed) {
      sweep(edit character, ms, speed, 1.0)  // Uneven steps may turn a bone fast.
    } else {
      perform(edit character, action)
    }
  }
}

test "fades and gestures that have ended leave no trace" (seed: u32) {
  game = if each(false, true) {
    any_swing_game_with_stops(seed, gentle()).game
  } else {
    any_swing_game(seed, gentle().on_each_body()).game
  }

  // The twin has the same timing, but only the first clip turns its bones.
  var bare = copy game
  for edit clip in bare.assets.clips[1..] { clip.tracks.clear() }
  var character = game.character(), twin = bare.character()
  for action in game.actions + List.filled(lap_ms / 50, Action.tick(50, speed_for(0))) {
    perform(edit character, action)
    if action is :tick(_, _) { perform(edit twin, action) }
  }

  expect character.frame().pose == twin.frame().pose
}

test "a rotation has a length of 1, however wild the keys and the ticks are" (seed: u32) {
  style = Style {
    reach: 360.0,
    has_jumps: each(false, true),
    fades: [0, 1, 300, 3000],
    longest_tick: each(30, 1000),
  }

  expect_valid_rotations(
    if each(false, true) {
      any_swing_game_with_stops(seed, style).game
    } else {
      any_swing_game(seed, style.on_each_body()).game
    }
  )
}

test "a blend's rotation has a length of 1, however wild the keys and the ticks are" (seed: u32) {
  style = Style {
    reach: 360.0,
    has_jumps: each(false, true),
    has_wheels: true,
    fades: [0, 1, 300, 3000],
    longest_tick: each(30, 1000),
  }

  expect_valid_rotations(any_swing_game(seed, style.on_each_body()).with_blends(seed).game)
}

fn expect_valid_rotations(game: Game) {
  var character = game.character()
  for action in game.actions {
    perform(edit character, action)
    for bone in character.frame().pose {
      expect bone.rotation.dot(bone.rotation).is_near(1.0, 0.00001)
    }
  }
}
