import ./units { WholeAngle }

fn bent(wanted: WholeAngle, bend_to: WholeAngle) -> Bend {
  Bend {
    wanted,
    bend_to,
    low: bend_to,
    high: bend_to,
    inside_radius: 1.0,
    flat_length: 1.0,
    deduction: none,
  }
}

fn attribute(element: Str, name: Str) -> F64 {
  rest = element.cut_text(" {name}='").1 else panic("it has no {name}")
  rest.cut('\'').0.to_float() else panic("{name} isn't a number")
}

test "a drawn line leaves the pipe at the table's angle, and stays on the dial" (
  pipe: Length,
  bend_to: WholeAngle,
) {
  drawing = gauge(1, pipe, [bent(1, bend_to)]).text()
  radius = attribute(drawing.cut_text("<circle").1 else "", "r")
  expect (radius - if pipe <= 115 { F64(pipe) / 2.0 } else { 0.0 }).abs() < 0.001

  leg = drawing.cut_text("class='bent'").1 else ""
  (x, y) = (attribute(leg, "x1"), attribute(leg, "y1"))
  (across, down) = (attribute(leg, "x2") - x, attribute(leg, "y2") - y)
  off = ((-down).atan2(across).to_degrees() - F64(bend_to) + 180.0).floor_mod(360.0) - 180.0
  expect off.abs() < 0.01

  // It starts on the circle, at a right angle to the radius.
  expect (x.hypot(y) - radius).abs() < 0.002
  expect (x * across + y * down).abs() / across.hypot(down) < 0.005
  expect (x + across).hypot(y + down) < 72.01
  expect leg.contains(">1°</tspan> ({bend_to}°)")
}

test "every bend is on one page, clear of its neighbours" (angles: [WholeAngle; 30]) {
  bends = List.filled_by(angles.size, i => bent(i + 1, angles[i]))
  pages = paginate(bends)
  expect pages.flat_map(page => page).sorted_by(bend => bend.wanted) == bends

  for page in pages {
    turns = page.flat_map(bend => [Int(bend.bend_to), bend.bend_to + 360]).sorted()
    for i in 1..turns.size { expect turns[i] - turns[i - 1] >= 5 }
  }
}

test "lines that have room share a page" {
  expect paginate([bent(45, 47), bent(50, 52), bent(51, 53), bent(90, 94)]).map(page => page.size)
    == [3, 1]
}
