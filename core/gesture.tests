import ./samples { moved, sliding }

// It has tracks for bones 0 and 1, and a mask of bones 1 and 2.
fn raise() -> Gesture {
  tracks: List<Track> = [sliding(0, [(0, 9.0)]), sliding(1, [(0, 9.0)])]
  Gesture { duration: 1s, tracks, mask: [1, 2], fade_in: 200ms, fade_out: 400ms }
}

fn xs_at(gesture: Gesture, time: Duration) -> List<F32> {
  overlay = Overlay.new(gesture, 3)
  var pose = List.filled(3, moved(1.0)), links = List.filled(3, Link.kept)
  var playing = Playing { gesture: 0, time, routes: overlay.routes() }
  overlay.apply(edit playing, time, edit pose, edit links)
  pose.map(bone => bone.translation.x)
}

test "a gesture moves just the bones that have both a track and a place in the mask" {
  expect xs_at(raise(), 500ms) == [1.0, 9.0, 1.0]
  expect xs_at(Gesture { ..raise(), mask: [] }, 500ms) == [1.0, 1.0, 1.0]
}

test "a gesture fades in and out" {
  times = [0ms, 50ms, 200ms, 600ms, 800ms, 1s]
  expect times.map(time => xs_at(raise(), time)[1]) == [1.0, 3.0, 9.0, 9.0, 5.0, 1.0]
}

test "fades that overlap meet partway" {
  expect xs_at(Gesture { ..raise(), fade_in: 1s, fade_out: 1s }, 500ms)[1] == 5.0
}

test "a bone that's in the mask twice is moved once" {
  expect xs_at(Gesture { ..raise(), mask: [1, 1] }, 100ms)[1] == 5.0
}

test "a bad gesture is refused" {
  expect Overlay.new(Gesture { ..raise(), mask: [each(-1, 3)] }, 3) fails :unknown_bone
  expect Overlay.new(Gesture { ..raise(), duration: 0s }, 3) fails :no_duration
  expect Overlay.new(Gesture { ..raise(), fade_in: -1us }, 3) fails :bad_fade
  expect Overlay.new(Gesture { ..raise(), fade_out: -1us }, 3) fails :bad_fade
}
