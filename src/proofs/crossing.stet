// The geometry behind the claims in crossing.stet.
part of crossing

// The point on a is close to b's line, and its side is a weighted mean of the sides of a's ends. So
// those can't both be far to one side.
proof fn reaches_line(a: Segment, b: Segment, gap: Gap, s: Int, t: Int, whole: Int) {
  require are_within(a, b, gap, s, t, whole)

  claim not a.is_wholly_beside(b, gap)

  spec dx = b.to.x - b.from.x
  spec dy = b.to.y - b.from.y
  spec x = (whole - s) * a.from.x + s * a.to.x - ((whole - t) * b.from.x + t * b.to.x)
  spec y = (whole - s) * a.from.y + s * a.to.y - ((whole - t) * b.from.y + t * b.to.y)

  // This is the weighted mean, times `whole`.
  prove (whole - s) * b.side(a.from) + s * b.side(a.to) == dx * y - dy * x
  product_is_bounded(dx, y, gap * whole)
  product_is_bounded(dy, x, gap * whole)
  spec room = gap * (dx.abs() + dy.abs())
  mean_is_beyond(b.side(a.from), b.side(a.to), s, whole, room)
}

proof fn reaches_box(a: Segment, b: Segment, gap: Gap, s: Int, t: Int, whole: Int) {
  require are_within(a, b, gap, s, t, whole)

  claim not a.is_wholly_before(b, gap)
}

proof fn mean_is_beyond(first: Int, second: Int, part: Int, whole: Int, room: Int) {
  require whole > 0, 0 <= part <= whole

  spec total = (whole - part) * first + part * second
  claim if first > room and second > room { total > room * whole }
  claim if first < -room and second < -room { total < -room * whole }
}

proof fn product_is_bounded(factor: Int, value: Int, limit: Int) {
  require -limit <= value <= limit

  claim -factor.abs() * limit <= factor * value <= factor.abs() * limit
}
