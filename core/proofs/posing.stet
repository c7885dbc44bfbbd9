// Says what a tick does to the routes.

part of posing

// Whether the routes are those that were there before, each moved on to the clips' present poses.
pub spec fn has_routes_after(motion: Motion, before: Motion, library: Library) -> Bool {
  if motion.mix.layers.size == 1 { return motion.routes.is_empty() }
  if not motion.fits(library)
      or not before.mix.shows_target()
      or motion.routes.size != before.routes.size {
    return false
  }

  (samplers, fade) = (samplers_of(motion, library), fade_of_states(before))
  every bone in 0..before.routes.size {
    next_route(before.routes[bone], samplers, library, bone, fade) returns _
      and identical(
        motion.routes[bone],
        next_route(before.routes[bone], samplers, library, bone, fade),
      )
  }
}

// Only claims call this.
fn next_route(
  take route: Route,
  samplers: [Sampler],
  library: Library,
  bone: Int,
  fade: Fade,
) -> Route {
  proved require every sampler in samplers { sampler.fits(library) }
  proved require 0 <= bone < library.skeleton.bones.size, 0 <= fade.to < samplers.size

  var inputs = List<Input>()
  sample_layers(samplers, library, bone, edit inputs)
  _ = route.follow(inputs, fade)
  route
}
