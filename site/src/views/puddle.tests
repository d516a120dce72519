fn square(column: Int, row: Int) -> Rect {
  Rect { x: 50.0 * F64(column), y: 50.0 * F64(row), width: 50.0, height: 50.0 }
}

fn loop_count(spots: [Rect]) -> Int { outlines(spots, 300.0, 300.0, 0.4).size }

// Counts the sides that a line from the point to the right would cross.
fn covers(loops: [List<(F64, F64)>], x: F64, y: F64) -> Bool {
  var crossed = 0
  for points in loops {
    for i, (from_x, from_y) in points {
      if (from_y > y) != (points[(i + 1) % points.size].1 > y) and from_x > x { crossed += 1 }
    }
  }

  crossed % 2 == 1
}

test "spots that touch make one pool, and a dry spot among them makes an island" {
  expect loop_count([]) == 0
  expect loop_count([square(0, 0), square(1, 0)]) == 1
  expect loop_count([square(0, 0), square(2, 0)]) == 2
  expect loop_count([0, 1, 2, 3, 5, 6, 7, 8].map(n => square(n % 3, n / 3))) == 2
}

test "the puddle covers the wet boxes and no others" (is_wet: [Bool; 16]) {
  boxes = List.filled_by(16, n => n)
  loops = outlines(boxes.filter(n => is_wet[n]).map(n => square(n % 4, n / 4)), 200.0, 200.0, 0.4)
  for n in boxes {
    box = square(n % 4, n / 4)
    expect covers(loops, box.center_x(), box.center_y()) == is_wet[n]
  }
}
