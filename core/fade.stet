// Says when a new fade begins, which is when each bone picks its way around again.
//
// Among the states, one begins whenever a transition changes the target. In a play of a gesture,
// one begins whenever its weight turns from falling to rising or back, a stop brings its end
// nearer, or it's cut off in the middle of a stop. A new fade that's over within its first tick is
// a cut.
//
// All of that is the same for every bone. Otherwise a bone only changes its way because of its own
// rotations, after a large jump or in a restart, and route.stet sees to those.

import ./gesture { Overlay, Playing, Stop }
import ./motion { Motion }

// What a tick does to a route. `to` is the position of the input that's being faded to.
pub data Fade { to: Int, is_new: Bool }

// The inputs are the mix's layers.
pub fn fade_of_states(motion: Motion) -> Fade {
  proved require motion.mix.shows_target()

  claim 0 <= result.to < motion.mix.layers.size

  Fade { to: motion.mix.target_layer(), is_new: motion.has_new_target }
}

// A play's two inputs are the pose beneath it, and its own.
pub const beneath = 0
pub const own = 1

// A play's weight at the end of a tick, and whether that last moved up.
pub data Trend { weight: F64 = 0.0, is_rising: Bool = false }

// Returns the fade in a tick that has played `elapsed` of the play, and taken it to this weight.
pub fn fade_of_play(overlay: Overlay, playing: Playing, elapsed: Duration, weight: F64) -> Fade {
  claim result.to == beneath or result.to == own

  last = if skips_hold(overlay, playing, elapsed) {
    Trend { weight: 1.0, is_rising: true }
  } else {
    playing.trend
  }

  is_interrupted = playing.stop is some(stop)
    and (begins_stop(overlay, stop, elapsed) or is_cut_off(overlay, playing.time, stop, elapsed))

  // A route goes by each input's own weight, and the one beneath may be too coarse to change.
  is_falling = is_interrupted or 1.0 - weight > 1.0 - last.weight
  is_rising = weight > last.weight or (last.is_rising and not is_falling)
  Fade {
    to: if is_rising { own } else { beneath },
    is_new: is_interrupted or is_rising != last.is_rising,
  }
}

// Whether the tick passes over all of the play's time at full weight. The fade in has still ended,
// so the tick's fade leaves from the play's own pose.
pub fn skips_hold(overlay: Overlay, playing: Playing, elapsed: Duration) -> Bool {
  playing.stop is none
    and playing.time - elapsed < overlay.fade_in <= overlay.fade_out_start() < playing.time
}

// Whether this is the first tick of a stop that has a fade of its own. It has none if the play
// wasn't showing, or will run to its own end.
fn begins_stop(overlay: Overlay, stop: Stop, elapsed: Duration) -> Bool {
  was_showing = stop.at > 0s and stop.weight > 0.0
  stop.left + elapsed == stop.fade and was_showing and stop.fade < overlay.duration - stop.at
}

// Whether a stopped play has come to its own end in a cut, rather than by its stop's fade.
fn is_cut_off(overlay: Overlay, time: Duration, stop: Stop, elapsed: Duration) -> Bool {
  (tick_start, stop_end) = (time - elapsed, time + stop.left)
  skips_fade_out = tick_start <= overlay.fade_out_start() and time >= overlay.duration

  // A stop that's over within the tick is no fade either.
  has_faded = stop_end <= overlay.duration and stop_end - stop.fade < tick_start
  skips_fade_out and stop.weight > 0.0 and not has_faded
}
