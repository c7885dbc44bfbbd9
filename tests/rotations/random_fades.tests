// Plays random games, and compares each bone's rotation with the model's.

import ../../core/samples { degrees_between }
import ../games { perform }
import ./rotation_model { RotationModel }
import ./swings {
  Style, SwingGame, any_swing_game, any_swing_game_with_stops, gentle, spinning, transform_of,
}

// `miss` is the most degrees by which the library and the model differed.
data Comparison { miss: F32, restarts: Int, turns_back: Int }

fn compare(drawn: SwingGame, bone: Int, shortest: F64) -> Comparison {
  var character = drawn.game.character(), model = RotationModel.new(drawn, bone, shortest)
  var miss: F32 = 0.0
  for action in drawn.game.actions {
    perform(edit character, action)
    match action {
      :play(gesture) => model.play(gesture)
      :stop(gesture, ms) => model.stop(gesture, ms)
      :tick(ms, speed) => {
        expected = transform_of(model.tick(ms, speed))
        degrees = degrees_between(character.frame().pose[bone], expected)
        expect degrees.is_finite()
        miss = max(miss, degrees)
      }
    }
  }

  fades = model.all_fades()
  Comparison {
    miss,
    restarts: fades.sum(one => one.restarts),
    turns_back: fades.sum(one => one.turns_back),
  }
}

// The sum of two rotations that are 240° apart has a length of 0.5. When one is within a rounding
// error of that, the library's F32s may put the restart a tick to either side of the model's.
fn compare_with_model(drawn: SwingGame) -> List<Comparison> {
  List.filled_by(drawn.swings.size, bone => {
    var comparison = compare(drawn, bone, 0.5)
    for error in [2e-7, -2e-7, 1e-6, -1e-6] {
      if comparison.miss >= 0.01 { comparison = compare(drawn, bone, 0.5 + error) }
    }

    expect comparison.miss < 0.01
    comparison
  })
}

test "each fade keeps to the way that was shorter when it first showed" (seed: u32) {
  _ = compare_with_model(any_swing_game(seed, gentle().on_each_body()))
}

// A gesture has the same weight on both sides of its peak, as its rotations get too far apart.
expect compare_with_model(any_swing_game(4169945953, gentle()))[0].restarts > 0

test "a fade whose rotations drift too far apart starts again from what's shown" (seed: u32) {
  _ = compare_with_model(any_swing_game(seed, spinning().on_each_body()))
}

// A gait's uneven steps turn a wheel by 65° in one tick.
expect compare_with_model(any_swing_game(196609, Style { ..spinning(), is_whole_body: true })).size
  == 3

test "a stop picks its way and keeps to it, as any other fade does" (seed: u32) {
  _ = compare_with_model(any_swing_game_with_stops(seed, each(gentle(), spinning())))
}

test "the games with wheels do start fades again, and some of those turn back" {
  games = List.filled_by(200, seed => compare_with_model(any_swing_game(u32(seed), spinning()))[0])
  expect games.count(game => game.restarts > 0) >= 100
  expect games.count(game => game.turns_back > 0) >= 10
}

// Here every sign in the model is 1, so it's a plain weighted average.
test "rotations that stay well under half a turn apart are just averaged" (seed: u32) {
  style = Style {
    reach: 74.0,
    shares_center: true,
    has_jumps: true,
    fades: [0, 40, 300, 1000],
    longest_tick: each(30, 300, 2000),
  }

  expect compare_with_model(any_swing_game(seed, style.on_each_body()))
    .all(bone => bone.restarts == 0)
}
