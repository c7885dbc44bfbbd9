// Works out the pose that a motion's layers give, before any gestures.

part proofs/posing

import ./fade { Fade, fade_of_states }
import ./library { Library }
import ./motion { Motion }
import ./route { Input, Route }
import ./sampler { Sampler, sample_layers, sampler_of, samplers_of }
import ./transform { Link, Transform }

// Writes each bone's local pose in the mix, and its link to the last one that was written.
// It's `inline` since a call would slow a small rig's tick.
pub inline fn write_mixed_pose(
  edit motion: Motion,
  library: Library,
  edit pose: [Transform],
  edit links: [Link],
) {
  proved require motion.fits(library), motion.mix.shows_target()
  proved require pose.size == library.skeleton.bones.size, links.size == pose.size

  claim identical(motion, Motion { ..old motion, routes: motion.routes, has_new_target: false })
  claim motion.fits(library)
  claim every bone in 0..pose.size { identical(pose[bone], mixed_pose(motion, library, bone)) }

  // The routes don't depend on the pose that's overwritten, which may have had gestures in it.
  claim has_routes_after(motion, old motion, library)

  fade = fade_of_states(motion)
  motion.has_new_target = false
  if motion.mix.layers is [only] {
    sampler = sampler_of(motion, library, only)
    for bone in 0..pose.size {
      input = sampler.input(library, bone)
      (pose[bone], links[bone]) = (input.transform, input.link)
    }

    // In the tick in which a fade ends, each link depends on the way that it took.
    for bone, edit route in motion.routes {
      input = Input { id: only.state, weight: 1.0, transform: pose[bone], link: links[bone] }
      links[bone] = route.follow([input], fade)
    }

    motion.routes.clear()
    return
  }

  samplers = samplers_of(motion, library)
  var inputs = List<Input>()
  for bone in 0..pose.size {
    inputs.clear()
    sample_layers(samplers, library, bone, edit inputs)
    links[bone] = motion.routes[bone].follow(inputs, fade)
    pose[bone] = motion.routes[bone].mixed(inputs)
  }
}

// Returns the bone's local pose in the mix, as it was last written.
pub fn mixed_pose(motion: Motion, library: Library, bone: Int) -> Transform {
  proved require motion.fits(library), 0 <= bone < library.skeleton.bones.size

  if motion.mix.layers is [only] {
    return sampler_of(motion, library, only).input(library, bone).transform
  }

  var inputs = List<Input>()
  sample_layers(samplers_of(motion, library), library, bone, edit inputs)
  motion.routes[bone].mixed(inputs)
}
