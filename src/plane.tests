fn side_of_sign(cross_product: Int) -> Side {
  if cross_product > 0 { :left } else if cross_product < 0 { :right } else { :on }
}

test "agrees with whole numbers, even at scales that underflow or overflow" (
  xs: [i8; 3],
  ys: [i8; 3],
) {
  cross_product =
    (Int(xs[1]) - xs[0]) * (Int(ys[2]) - ys[0]) - (Int(ys[1]) - ys[0]) * (Int(xs[2]) - xs[0])
  for scale in [-1074, -540, 0, 510, 1016] {
    points =
      List.filled_by(3, i => Point { x: F64(xs[i]).ldexp(scale), y: F64(ys[i]).ldexp(scale) })
    expect side(points[0], points[1], points[2]) == side_of_sign(cross_product)
  }
}

test "is right for points that miss a line by the last bit" {
  for east in 0..24 {
    for north in 0..24 {
      near = Point { x: 0.5 + F64(east).ldexp(-53), y: 0.5 + F64(north).ldexp(-53) }
      found = side(near, Point { x: 12.0, y: 12.0 }, Point { x: 24.0, y: 24.0 })
      expect found == side_of_sign(north - east)
    }
  }
}

test "is right when huge and tiny coordinates meet" {
  start = Point { x: -1e308, y: -1e308 }
  end = Point { x: 1e308, y: 1e308 }
  expect side(start, end, Point { x: 0.0, y: 1e-320 }) == :left
  expect side(start, end, Point { x: 1e-320, y: -0.0 }) == :right
  expect side(start, end, Point { x: 1e-320, y: 1e-320 }) == :on
}
