// The reasons for which a rig's assets are refused.

pub table Part | noun: Str {
  bone         | "bone"
  clip         | "clip"
  transition   | "transition"
  gesture      | "gesture"
}

pub table Fault     | reason: Str {
  unknown_bone      | "names a bone that doesn't exist"
  no_root           | "has a cycle among its ancestors"
  bad_transform     | "has a transform that isn't finite, or whose rotation is zero"
  no_duration       | "has a duration that isn't above zero"
  no_keys           | "has a track with no keys"
  repeated_track    | "has two tracks for one bone"
  keys_out_of_order | "has keys that are out of order"
  outside_clip      | "has a key or a marker outside its duration"
  feet_out_of_turn  | "has footfalls that don't alternate left and right around the loop"
  bad_distance      | "needs a finite distance above zero if it has footfalls, and otherwise none"
  unknown_clip      | "names a clip that doesn't exist"
  no_speeds         | "has no speed in its range"
  bad_fade          | "has a negative fade"
}

// `index` is the position of the bad part in the list that the caller gave.
pub data BadRig { part: Part, index: Int, fault: Fault }

BadRig is Shown {
  fn text(self) -> Text { "{@part.noun} {@index} {@fault.reason}" }
}
