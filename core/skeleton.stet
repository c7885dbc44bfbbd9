// The tree of bones.

import ./fault { BadRig }
import ./transform { Matrix, Transform }

// `parent` is a position in the list of bones, which may be in any order. A root has none. `rest`
// is the bone's local pose in a clip that has no track for it.
pub data Bone { parent: Int?, rest: Transform }

pub type Skeleton { pub readonly bones: List<Bone>, parents_first: List<Int> }
  claim have_known_parents(@bones), are_below(@parents_first, @bones.size)

spec fn have_known_parents(bones: [Bone]) -> Bool {
  every bone in bones {
    if bone.parent is some(parent) { 0 <= parent < bones.size }
  }
}

// Whether each of the numbers is a position in a list of this size.
pub spec fn are_below(numbers: [Int], size: Int) -> Bool {
  every number in numbers { 0 <= number < size }
}

pub fn Skeleton.new(bones: [Bone]) -> Skeleton fails BadRig {
  claim if succeeds { result.bones.size == bones.size }

  var checked = List<Bone>()
  for index, bone in bones {
    if bone.parent is some(parent) and not 0 <= parent < bones.size {
      fail BadRig { part: :bone, index, fault: :unknown_bone }
    }

    rest = bone.rest.normalized() else fail BadRig { part: :bone, index, fault: :bad_transform }
    checked.push(Bone { ..bone, rest })
  }

  parents_first = order_parents_first(checked)
  Skeleton { bones: checked, parents_first }
}

fn order_parents_first(bones: [Bone]) -> List<Int> fails BadRig {
  proved require have_known_parents(bones)

  claim if succeeds { are_below(result, bones.size) }

  var order = List<Int>(), children = List.filled(bones.size, List<Int>())
  for index, bone in bones {
    invariant are_below(order, bones.size), every list in children { are_below(list, bones.size) }

    if bone.parent is some(parent) { children[parent].push(index) } else { order.push(index) }
  }

  var is_reached = List.filled(bones.size, false), next = 0
  while next < order.size {
    invariant are_below(order, bones.size)

    bone = order[next]
    is_reached[bone] = true
    order.extend(children[bone])
    next += 1
  }

  if is_reached.find(false) is some(index) { fail BadRig { part: :bone, index, fault: :no_root } }
  order
}

// Turns each bone's local pose into a matrix from the bone's space to the model's.
pub fn Skeleton.write_matrices(self, pose: [Transform], edit matrices: [Matrix]) {
  require pose.size == @bones.size, matrices.size == @bones.size

  for bone in @parents_first {
    local = pose[bone].matrix()
    matrices[bone] = if @bones[bone].parent is some(parent) {
      matrices[parent].times(local)
    } else {
      local
    }
  }
}
