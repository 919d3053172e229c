fn side_of_sign(cross_product: Int) -> Side {
  if cross_product > 0 { :left } else if cross_product < 0 { :right } else { :on }
}

test "the side of a line agrees with whole numbers, even at scales that underflow or overflow" (
  xs: [i8; 3],
  ys: [i8; 3],
) {
  cross_product =
    (Int(xs[1]) - xs[0]) * (Int(ys[2]) - ys[0]) - (Int(ys[1]) - ys[0]) * (Int(xs[2]) - xs[0])
  for scale in [-1074, -540, 0, 510, 1016] {
    points =
      List.filled_by(3, i => Point { x: F64(xs[i]).ldexp(scale), y: F64(ys[i]).ldexp(scale) })
    expect side(points[0], points[1], points[2]) == side_of_sign(cross_product)
  }
}

test "the side of a line is right for points that miss a line by the last bit" {
  for east in 0..24 {
    for north in 0..24 {
      near = Point { x: 0.5 + F64(east).ldexp(-53), y: 0.5 + F64(north).ldexp(-53) }
      found = side(near, Point { x: 12.0, y: 12.0 }, Point { x: 24.0, y: 24.0 })
      expect found == side_of_sign(north - east)
    }
  }
}

test "the side of a line is right when huge and tiny coordinates meet" {
  start = Point { x: -1e308, y: -1e308 }
  end = Point { x: 1e308, y: 1e308 }
  expect side(start, end, Point { x: 0.0, y: 1e-320 }) == :left
  expect side(start, end, Point { x: 1e-320, y: -0.0 }) == :right
  expect side(start, end, Point { x: 1e-320, y: 1e-320 }) == :on
}

fn at(x: F64, y: F64) -> Point { Point { x, y } }

// Both numbers are small enough to be floats, so their division rounds once.
test "an intersection is the nearest there is to the true one, at any scale" (
  xs: [i8; 4],
  ys: [i8; 4],
) {
  (x, y) = (xs.map(value => Int(value)), ys.map(value => Int(value)))
  divisor = (x[1] - x[0]) * (y[3] - y[2]) - (y[1] - y[0]) * (x[3] - x[2])
  along = (x[2] - x[0]) * (y[3] - y[2]) - (y[2] - y[0]) * (x[3] - x[2])
  if divisor == 0 or not (0 <= along * divisor <= divisor * divisor) { return }
  right = [x, y].map(v => F64(v[0] * divisor + (v[1] - v[0]) * along) / F64(divisor))
  for scale in [-1000, -540, 0, 510, 1016] {
    p = List.filled_by(4, i => at(F64(x[i]).ldexp(scale), F64(y[i]).ldexp(scale)))
    expect intersection(p[0], p[1], p[2], p[3]) == at(right[0].ldexp(scale), right[1].ldexp(scale))
  }
}

test "an intersection is the nearest there is, for edges that are almost parallel, or huge and tiny" {
  (start, end) = (at(512345.1, 6123456.7), at(513345.8, 6124156.3))
  (a, b) = (at(512345.1, 6123456.700000003), at(513345.8, 6124156.299999996))
  expect intersection(start, end, a, b) == at(512773.9714285714, 6123756.528571429)
  expect intersection(at(-1e308, -1e308), at(1e308, 1e308), at(1e-320, -1.0), at(3e-320, 1.0))
    == at(2e-320, 2e-320)
}

test "an intersection on an axis has no minus sign, whichever way the edges run" {
  (east, north) = (each(1.0, -1.0), each(1.0, -1.0))
  found = intersection(at(-east, 0.0), at(east, 0.0), at(0.0, -north), at(0.0, north))
  expect "{found.x},{found.y}" == "0,0"
}
