// Lemmas about the floats with which a stride moves on.

part of walk

// Rounding never puts a footfall before the last one.
proof fn landings_are_in_order(span: Span, ground: F64, covered: F64, length: F64, rest: Int) {
  require 0s <= span.from < span.to, ground > 0.0
  require covered >= 0.0, length >= 0.0, 0 < rest <= whole_step

  spec next = covered + length * F64(rest) / F64(whole_step)
  claim next >= 0.0, span.at(covered / ground) <= span.at(next / ground)

  prove length * F64(rest) / F64(whole_step) >= 0.0
  prove covered <= next
  if ground.is_finite() {
    prove covered / ground <= next / ground
    later_fraction_is_later(span, covered / ground, next / ground)
  } else {
    prove span.at(covered / ground) == span.from
  }
}

proof fn later_fraction_is_later(span: Span, a: F64, b: F64) {
  require 0s <= span.from < span.to, 0.0 <= a <= b

  claim span.at(a) <= span.at(b)

  // The prover only follows rounding in a range, and past this one, the answer is the span's end.
  micros = span.duration().micros()
  (x, y) = (F64(micros) * a, F64(micros) * b)
  prove 0.0 <= x <= y
  if y <= 1e30 {
    prove x.round() <= y.round()
  } else {
    prove y.round().to_int_clamped(0, micros) == micros
  }
}
