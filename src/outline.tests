// Whether SVG would fill the point: the outlines wind around it, on balance.
fn is_filled(loops: [Loop], point: Vec2) -> Bool {
  var winding = 0
  for points in loops {
    for at, from in points {
      to = points[(at + 1) % points.size]
      side = (to - from).cross(point - from)
      if from.y <= point.y < to.y and side > 0 { winding += 1 }
      if to.y <= point.y < from.y and side < 0 { winding -= 1 }
    }
  }

  winding != 0
}

expect around(4, 4, _ => -1).is_empty()

expect path_data(around(4, 2, at => if at == vec2(2, 2) { 1 } else { -3 }))
  == "M1.5,2.0 2.0,1.5 2.5,2.0 2.0,2.5Z"

test "a ring has two outlines, which follow its edges" {
  center = vec2(10, 10)
  loops = around(20, 40, at => 2 - shading.abs((at - center).length() - 6))
  expect loops.size == 2
  for point in loops.flat_map(points => points) {
    radius = (point - center).length()
    expect 3.95 < radius < 4.05 or 7.95 < radius < 8.05
  }
}

test "just the positive samples are filled, whatever the shapes" (samples: [[Bool; 5]; 5]) {
  loops = around(4, 4, at => {
    if samples[at.y.to_int_clamped(0, 4)][at.x.to_int_clamped(0, 4)] { 1 } else { -1 }
  })

  for y, row in samples {
    for x, is_positive in row { expect is_filled(loops, place((x, y))) == is_positive }
  }
}
