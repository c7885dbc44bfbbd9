import ./fault { BadRig }
import ./library { Library }
import ./samples { blend_of, idle, moving, pacer_assets, run, walk }

// Adds the blend to the pacer, and returns why that's refused, if it is.
fn fault_of(points: [(Int, F32)], acceleration: F32 = 4.0) -> Fault? {
  var assets = pacer_assets()
  assets.blends.push(blend_of(points, acceleration))
  _ = Library.new(assets) catch problem {
    expect problem.part == :blend and problem.index == 1
    return problem.fault
  }

  none
}

test "a blend may begin with a standing clip or a gait" {
  expect fault_of([(idle, 0.0), (walk, 1e9)]) is none
  expect fault_of([(run, each(0.0, 1.0)), (walk, 2.0)]) is none
}

test "a blend needs two points, with speeds that rise" {
  expect fault_of([]) == :too_few_points and fault_of([(walk, 1.4)]) == :too_few_points
  expect fault_of([(walk, 1.4), (run, each(1.4, 1.0))]) == :speeds_out_of_order
  bad = each(-1.0, F32.infinity(), F32.nan())
  expect fault_of([(walk, bad), (run, 4.0)]) == :bad_speed
  expect fault_of([(walk, 1.4), (run, bad)]) == :bad_speed
}

test "a blend's clips have to exist and differ, and only the first may stand" {
  expect fault_of([(walk, 1.4), (each(-1, moving), 4.0)]) == :unknown_clip
  expect fault_of([(walk, 1.4), (run, 4.0), (walk, 5.0)]) == :repeated_clip
  expect fault_of([(walk, 0.0), (idle, 1.4)]) == :misplaced_stand
  expect fault_of([(idle, 0.5), (walk, 1.4)]) == :misplaced_stand
}

test "a blend's acceleration has to be finite and above zero" {
  acceleration = each(0.0, -1.0, F32.infinity(), F32.nan())
  expect fault_of([(walk, 1.4), (run, 4.0)], acceleration) == :bad_acceleration
}

expect "{BadRig { part: :blend, index: 1, fault: :too_few_points }}"
  == "blend 1 has fewer than two points"
