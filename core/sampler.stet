// Samples the layers of a mix, one bone at a time.

import ./library { Library }
import ./mix { Layer, whole_weight }
import ./route { Source }

// What's the same for all of a layer's bones, which is worked out once in a tick.
pub data Sampler { layer: Layer, time: Duration }

pub spec fn Sampler.fits(self, library: Library) -> Bool { 0 <= @layer.clip < library.clips.size }

pub fn Sampler.source(self, library: Library, bone: Int) -> Source {
  proved require @fits(library), 0 <= bone < library.skeleton.bones.size

  curve = library.clips[@layer.clip].curves[bone]
  weight = F64(@layer.weight) / F64(whole_weight)
  Source { id: @layer.clip, weight, transform: curve.sample(@time), link: curve.link }
}

// Adds the bone's pose in each layer to the sources. Returning a new list would be slower.
pub fn sample_layers(samplers: [Sampler], library: Library, bone: Int, edit sources: List<Source>) {
  proved require every sampler in samplers { sampler.fits(library) }
  proved require 0 <= bone < library.skeleton.bones.size

  claim sources.size == old sources.size + samplers.size

  for sampler in samplers { sources.push(sampler.source(library, bone)) }
}
