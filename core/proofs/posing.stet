// Says what a tick does to the routes.

part of posing

// Whether the routes are those that were there before, each moved on to the clips' present poses.
pub spec fn has_routes_after(motion: Motion, before: [Route], library: Library) -> Bool {
  if motion.mix.layers.size == 1 { return motion.routes.is_empty() }
  if not motion.fits(library)
      or not motion.mix.shows_target()
      or motion.routes.size != before.size {
    return false
  }

  (samplers, to) = (samplers_of(motion, library), motion.mix.target_layer())
  every bone in 0..before.size {
    next_route(before[bone], samplers, library, bone, to) returns _
      and identical(motion.routes[bone], next_route(before[bone], samplers, library, bone, to))
  }
}

// Only claims call this.
fn next_route(
  take route: Route,
  samplers: [Sampler],
  library: Library,
  bone: Int,
  to: Int,
) -> Route {
  proved require every sampler in samplers { sampler.fits(library) }
  proved require 0 <= bone < library.skeleton.bones.size, 0 <= to < samplers.size

  var inputs = List<Input>()
  sample_layers(samplers, library, bone, edit inputs)
  _ = route.follow(inputs, to)
  route
}
