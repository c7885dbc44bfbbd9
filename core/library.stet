// All of a character's assets, checked and ready to play.

import ./clip { Clip, Loop }
import ./fault { BadRig }
import ./gesture { Gesture, Overlay }
import ./ladder { Blend, Ladder }
import ./mix { Layer }
import ./skeleton { Bone, Skeleton, are_below }
import ./tempo { Tempo, are_tempos_of }
import ./transition { Transition }

// Everything refers to a bone, a clip or a gesture by its position in these lists. Blends are
// numbered after the clips, and a blend's number can be used wherever a clip's can, except in a
// blend.
pub data Assets {
  bones: List<Bone>,
  clips: List<Clip>,
  transitions: List<Transition> = [],
  gestures: List<Gesture> = [],
  blends: List<Blend> = [],
}

pub type Library {
  pub readonly skeleton: Skeleton,
  pub readonly clips: List<Loop>,
  pub readonly blends: List<Ladder>,
  pub readonly transitions: List<Transition>,
  pub readonly gestures: List<Overlay>,
  // The least that any gait covers in an average step.
  pub readonly shortest_step: F64?,
  // The shortest duration of a clip that has cues and isn't a gait.
  pub readonly shortest_cued_loop: Duration?,
}
  claim every clip in @clips { clip.curves.size == @skeleton.bones.size }
  claim every blend in @blends { blend.fits(@clips.size, @skeleton.bones.size) }
  claim every transition in @transitions {
    0 <= transition.to < @clips.size + @blends.size and transition.fade >= 0s
  }
  claim every gesture in @gestures { are_below(gesture.mask, @skeleton.bones.size) }

// Whether the library has the very transitions, blends, footfalls, masks and durations that the
// caller gave.
pub spec fn Library.is_from(self, assets: Assets) -> Bool {
  identical(@transitions, assets.transitions)
    and @clips.size == assets.clips.size
    and every i in 0..@clips.size { @clips[i].is_from(assets.clips[i]) }
    and @blends.size == assets.blends.size
    and every i in 0..@blends.size { @blends[i].is_from(assets.blends[i]) }
    and @gestures.size == assets.gestures.size
    and every i in 0..@gestures.size {
      @gestures[i].mask == assets.gestures[i].mask
        and @gestures[i].duration == assets.gestures[i].duration
    }
}

pub fn Library.new(assets: Assets) -> Library fails BadRig {
  claim if succeeds { result.is_from(assets) }

  skeleton = Skeleton.new(assets.bones)

  var clips = List<Loop>()
  for index, clip in assets.clips {
    clips.push(Loop.new(clip, skeleton) catch fault { fail BadRig { part: :clip, index, fault } })
  }

  var blends = List<Ladder>()
  for index, blend in assets.blends {
    blends.push(Ladder.new(blend, clips, skeleton.bones.size) catch fault {
      fail BadRig { part: :blend, index, fault }
    })
  }

  for index, transition in assets.transitions {
    transition.check(clips.size + blends.size) catch fault {
      fail BadRig { part: :transition, index, fault }
    }
  }

  var gestures = List<Overlay>()
  for index, gesture in assets.gestures {
    overlay = Overlay.new(gesture, assets.bones.size) catch fault {
      fail BadRig { part: :gesture, index, fault }
    }

    gestures.push(overlay)
  }

  cued_loops = clips.filter_map(clip => if clip.gait is none and clip.cues.size > 0 {
    clip.duration
  } else {
    none
  })

  Library {
    skeleton,
    clips,
    blends,
    transitions: assets.transitions,
    gestures,
    shortest_step: clips.filter_map(clip => clip.gait.map(gait => gait.mean_step_length())).min(),
    shortest_cued_loop: cued_loops.min(),
  }
}

// Whether the number is a clip's or a blend's.
pub fn Library.has_state(self, state: Int) -> Bool { 0 <= state < @clips.size + @blends.size }

// Whether each layer is a clip or a blend, and each blend has a tempo that it could play at.
pub spec fn Library.can_play(self, layers: [Layer], tempos: [Tempo]) -> Bool {
  are_tempos_of(tempos, self) and every layer in layers { @has_state(layer.state) }
}

// Returns the position in `blends` of a state that's a blend, or none for a clip.
pub fn Library.blend_at(self, state: Int) -> Int? {
  if state >= @clips.size { state - @clips.size } else { none }
}

// Visits each layer that's a blend, by its position in `blends`. Returning a list would be slower.
pub inline fn Library.each_blend_in(self, layers: [Layer], visit: fn(Int)) {
  for layer in layers {
    if @blend_at(layer.state) is some(blend) { visit(blend) }
  }
}
