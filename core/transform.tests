import ./samples { degrees_of, moved, turned }

test "translation and scale are mixed in a straight line" {
  mixed = moved(2.0).toward(Transform { ..moved(6.0), scale: vec3(5.0, 1.0, 1.0) }, 0.25)
  expect mixed == Transform { ..moved(3.0), scale: vec3(2.0, 1.0, 1.0) }
}

test "a rotation is mixed by the shorter way around" {
  expect degrees_of(turned(10.0).toward(turned(90.0), 0.5)).is_near(50.0, 0.001)
  expect degrees_of(turned(30.0).toward(turned(350.0), 0.5)).is_near(10.0, 0.001)
}

test "a mixed rotation has a length of 1" (from: i16, to: i16, share: u8) {
  rotation = turned(F32(from)).toward(turned(F32(to)), F32(share) / 255.0).rotation
  expect rotation.dot(rotation).is_near(1.0, 0.00001)
}

test "a rotation of any length is accepted, but not zero or a number that isn't finite" {
  expect Transform { rotation: Quat { x: 0.0, y: 0.0, z: 0.0, w: 4.0 } }.normalized()
    == Transform {}
  expect Transform { rotation: Quat { x: 0.0, y: 0.0, z: 0.0, w: 0.0 } }.normalized() is none

  bad = each(F32.nan(), F32.infinity())
  expect moved(bad).normalized() is none
  expect Transform { scale: vec3(1.0, bad, 1.0) }.normalized() is none
  expect Transform { rotation: Quat { x: bad, y: 0.0, z: 0.0, w: 1.0 } }.normalized() is none
}
