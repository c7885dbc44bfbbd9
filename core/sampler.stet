// Samples the layers of a mix, one bone at a time.

import ./ladder { Stance }
import ./library { Library }
import ./mix { Layer }
import ./motion { Motion }
import ./route { Input }

// What's the same for all of a layer's bones, which is worked out once in a tick. A blend's has its
// position in the library's `blends`.
pub type Sampler = clip(Layer, Duration) | blend(Layer, Int, Stance)

pub spec fn Sampler.fits(self, library: Library) -> Bool {
  match self {
    :clip(layer, _) => 0 <= layer.state < library.clips.size
    :blend(layer, blend, stance) => library.blend_at(layer.state) == blend
      and library.blends.get(blend) is some(ladder)
      and 0 <= stance.lower < ladder.points.size - 1
  }
}

// Returns one for each layer.
pub fn samplers_of(motion: Motion, library: Library) -> List<Sampler> {
  proved require library.can_play(motion.mix.layers, motion.tempos)

  claim result.size == motion.mix.layers.size, every sampler in result { sampler.fits(library) }

  motion.mix.layers.map(layer => sampler_of(motion, library, layer))
}

// This is `inline` since a new character calls it for every bone.
pub inline fn sampler_of(motion: Motion, library: Library, layer: Layer) -> Sampler {
  proved require library.has_state(layer.state), library.can_play(motion.mix.layers, motion.tempos)

  claim result.fits(library)

  clips = library.clips
  blend = library.blend_at(layer.state) else return :clip(layer, motion.time_in(clips, layer.state))
  ladder = library.blends[blend]
  lower = ladder.lower_point(motion.tempos[blend].pace)
  :blend(layer, blend, Stance {
    lower,
    upper_share: ladder.upper_share(lower, motion.tempos[blend].pace),
    lower_time: motion.time_in(clips, ladder.points[lower].clip),
    upper_time: motion.time_in(clips, ladder.points[lower + 1].clip),
  })
}

// This is `inline` since it runs for every bone of every layer.
pub inline fn Sampler.input(self, library: Library, bone: Int) -> Input {
  proved require @fits(library), 0 <= bone < library.skeleton.bones.size

  match self {
    :clip(layer, time) => {
      curve = library.clips[layer.state].curves[bone]
      Input {
        id: layer.state,
        weight: layer.rounded_share(),
        transform: curve.sample(time),
        link: curve.link,
      }
    }
    :blend(layer, blend, stance) => {
      ladder = library.blends[blend]
      transform = ladder.sample(library.clips, bone, stance)
      Input { id: layer.state, weight: layer.rounded_share(), transform, link: ladder.link(bone) }
    }
  }
}

// Adds the bone's pose in each layer to the inputs. Returning a new list would be slower.
pub fn sample_layers(samplers: [Sampler], library: Library, bone: Int, edit inputs: List<Input>) {
  proved require every sampler in samplers { sampler.fits(library) }
  proved require 0 <= bone < library.skeleton.bones.size

  claim inputs.size == old inputs.size + samplers.size

  for sampler in samplers { inputs.push(sampler.input(library, bone)) }
}
