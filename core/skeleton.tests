import vectors { vec3 }
import ./samples { moved, turned }

fn with_parents(parents: [Int?]) -> Skeleton {
  Skeleton.new(parents.map(parent => Bone { parent, rest: Transform {} }))
}

test "a bone follows its ancestors, even when it's listed before them" {
  skeleton = with_parents([2, none, 1])
  var matrices = List.filled(3, Transform {}.matrix())
  skeleton.write_matrices([moved(2.0), moved(1.0), turned(90.0)], edit matrices)
  hand = matrices[0].transform_point(vec3(0.0, 0.0, 0.0))
  expect (hand - vec3<F32>(1.0, 2.0, 0.0)).length() < 0.00001
}

test "bones that aren't a tree are refused" {
  expect with_parents([none, each(-1, 2)]) fails BadRig { index: 1, fault: :unknown_bone, .. }
  expect with_parents([none, 1]) fails BadRig { index: 1, fault: :no_root, .. }
  expect with_parents([none, 0, 3, 2]) fails BadRig { index: 2, fault: :no_root, .. }
}

test "a rest pose that isn't finite is refused" {
  expect Skeleton.new([Bone { parent: none, rest: moved(F32.nan()) }]) fails BadRig {
    part: :bone,
    index: 0,
    fault: :bad_transform,
  }
}
