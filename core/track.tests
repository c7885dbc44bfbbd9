import ./samples { moved, sliding }

fn x_at(curve: Curve, time: Duration) -> F32 { curve.sample(time).translation.x }

test "a curve passes through its keys, and holds its ends" {
  curve = Curve.new(sliding(0, [(200, 2.0), (600, 10.0), (800, 0.0)]).keys, 1s)
  times = [0ms, 200ms, 300ms, 600ms, 700ms, 1s]
  expect times.map(time => x_at(curve, time)) == [2.0, 2.0, 4.0, 10.0, 5.0, 0.0]
}

test "a looped curve leads from its last key around to its first" {
  curve = Curve.new(sliding(0, [(100, 0.0), (700, 8.0)]).keys, 1s).looped(1s)
  expect [700ms, 900ms, 0ms, 100ms].map(time => x_at(curve, time)) == [8.0, 4.0, 2.0, 0.0]
}

test "two keys at the same time make a jump" {
  curve = Curve.new(sliding(0, [(0, 0.0), (500, 0.0), (500, 9.0), (1000, 9.0)]).keys, 1s)
  expect x_at(curve, 499ms) == 0.0 and x_at(curve, 500ms) == 9.0
}

test "bad tracks are refused" {
  good = sliding(0, [(0, 0.0)])
  expect curves_by_bone([Track { ..good, bone: each(-1, 1) }], 1, 1s) fails :unknown_bone
  expect curves_by_bone([good, good], 1, 1s) fails :repeated_track
  expect curves_by_bone([sliding(0, [])], 1, 1s) fails :no_keys
  expect curves_by_bone([sliding(0, [(each(-1, 1001), 0.0)])], 1, 1s) fails :outside_clip
  expect curves_by_bone([sliding(0, [(2, 0.0), (1, 0.0)])], 1, 1s) fails :keys_out_of_order
  expect curves_by_bone([sliding(0, [(0, F32.nan())])], 1, 1s) fails :bad_transform
}

test "guessing finds the same key as a plain search" (gaps: List<u8>, micros: i16) {
  var keys = List.filled(gaps.size + 1, Key { at: 0s, transform: moved(0.0) })
  for i, gap in gaps { keys[i + 1].at = keys[i].at + Int(gap) * 1us }
  time = Int(micros) * 1us
  expect Curve { keys }.first_key_after(time)
    == (keys.find_where(key => key.at > time) else keys.size)
}
