// The reasons for which a rig's assets are refused.

pub table Part | noun: Str {
  bone         | "bone"
  clip         | "clip"
  transition   | "transition"
  gesture      | "gesture"
  blend        | "blend"
}

pub table Fault       | reason: Str {
  unknown_bone        | "names a bone that doesn't exist"
  no_root             | "has a cycle among its ancestors"
  bad_transform       | "has a transform that isn't finite, or whose rotation is zero"
  no_duration         | "has a duration that isn't above zero"
  no_keys             | "has a track with no keys"
  repeated_track      | "has two tracks for one bone"
  keys_out_of_order   | "has keys that are out of order"
  outside_clip        | "has a key or a marker outside its duration"
  feet_out_of_turn    | "has footfalls that don't alternate left and right around the loop"
  bad_distance        | "needs a finite distance above zero if it has footfalls, and otherwise none"
  unknown_clip        | "names a clip that doesn't exist"
  no_speeds           | "has no speed in its range"
  bad_fade            | "has a negative fade"
  bad_acceleration    | "needs a finite acceleration above zero"
  too_few_points      | "has fewer than two points"
  bad_speed           | "has a speed that's negative, or isn't finite"
  speeds_out_of_order | "has a speed that isn't above the one before"
  repeated_clip       | "has two points for one clip"
  misplaced_stand     | "has a clip without footfalls that isn't first, at speed 0"
}

// `index` is the position of the bad part in the list that the caller gave.
pub data BadRig { part: Part, index: Int, fault: Fault }

BadRig is Shown {
  fn text(self) -> Text { "{@part.noun} {@index} {@fault.reason}" }
}
