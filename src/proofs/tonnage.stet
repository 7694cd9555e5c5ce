// Numbers the points in order, so that proofs can compare them without multiplying.
part of tonnage

// Two different tonnages are more than 2^-126 apart, so rounding at that scale keeps their order.
pub spec fn position(point: Point) -> Int {
  opaque

  claim result >= 0

  2 * scaled(point.tons) + Int(point.is_just_above)
}

spec fn scaled(tons: Tonnage) -> Int { tons.numerator * (1 << 126) / tons.denominator }

proof fn scaling_keeps_order(a: Tonnage, b: Tonnage) {
  spec gap = b.numerator * a.denominator - a.numerator * b.denominator
  claim if gap > 0 { scaled(a) < scaled(b) }
  claim if gap == 0 { scaled(a) <= scaled(b) }

  both = a.denominator * b.denominator
  prove scaled(a) * both <= a.numerator * b.denominator * (1 << 126)
  prove (scaled(b) + 1) * both > b.numerator * a.denominator * (1 << 126)
  prove if gap > 0 { scaled(a) * both < scaled(b) * both }
  prove if gap == 0 { scaled(a) * both < (scaled(b) + 1) * both }
}

pub proof fn positions_are_in_order(a: Point, b: Point) {
  about precedes(a, b)
  claim precedes(a, b) == (position(a) < position(b))

  scaling_keeps_order(a.tons, b.tons)
  scaling_keeps_order(b.tons, a.tons)
}

pub proof fn zero_is_first(point: Point) {
  about position(point)
  claim if point == zero { position(point) == 0 }
}
