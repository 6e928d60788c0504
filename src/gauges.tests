import ./report
import ./samples { row_of }
import ./units { WholeAngle }

// The text after the first `start`, up to the next `end`.
fn between(text: Str, start: Str, end: Str) -> Text {
  rest = text.cut_text(start).1 else panic("it has no {start}")
  rest.cut_text(end).0
}

fn number(word: Str) -> F64 { word.to_float() else panic("{word} isn't a number") }

fn attribute(element: Str, name: Str) -> F64 { number(between(element, " {name}='", "'")) }

// The left, the top, the width and the height of what's shown, in the drawing's own units.
fn view_box(drawing: Str) -> List<F64> { between(drawing, "viewBox='", "'").words().map(number) }

// The drawing's width and height on paper, in millimetres.
fn printed_size(drawing: Str) -> (F64, F64) {
  (number(between(drawing, " width='", "mm'")), number(between(drawing, " height='", "mm'")))
}

test "one unit of a drawing prints as one millimetre, across and down" (pipe: Length) {
  drawing = gauge(1, pipe, [row_of(90, 94)]).text()
  expect printed_size(drawing) == (view_box(drawing)[2], view_box(drawing)[3])

  // Only the labels are moved or turned, and nothing has a style of its own.
  expect drawing.count("transform=") == drawing.count("<text transform=")
  expect drawing.count("<svg") == 1 and not drawing.contains("style")
}

test "the bar is as long as its caption says, and all of it is shown" {
  drawing = gauge(1, each(20, 200), [row_of(90, 94)]).text()
  (above, caption) = drawing.cut_text("This bar should measure ")
  promised = number((caption else "").cut_text(" mm").0)

  // Its path moves to the left end, and goes down, across and up again.
  path = above.split_text("<path d='M").last() else panic("there's no bar")
  [left, top, down, across, up] =
    path.cut('\'').0.split_in(ascii_set(" vh")).map(number) else panic("the bar has another shape")
  expect promised == 100.0 and across == promised and up == -down
  expect path.contains("v{down}h{across}v{up}'")

  view = view_box(drawing)
  expect view[0] < left and left + across < view[0] + view[2] and top + down < view[1] + view[3]
}

// A browser shrinks a page that's too wide for the paper, and cuts one that's too tall.
test "a gauge fits on A4 and on Letter" {
  (paper_width, paper_height) = each((210.0, 297.0), (215.9, 279.4))
  margin = number(between(style.text(), "@page \{ margin: ", "mm"))
  (width, height) = printed_size(gauge(1, 20, [row_of(90, 94)]).text())
  heading = 30.0  // room for the title and three lines of text

  expect number(between(style.text(), "section \{ width: ", "mm")) == width
  expect width + 2.0 * margin <= paper_width and heading + height + 2.0 * margin <= paper_height
}

test "the style sheet doesn't resize the drawing" {
  expect style.text().count("width:") == style.text().count("stroke-width:") + 1  // the section's
  expect not style.text().contains(each("height:", "zoom", "scale", "transform"))
}

test "the fixed leg comes in level from the left, and ends under the pipe" (pipe: Length) {
  drawing = gauge(1, pipe, [row_of(90, 94)]).text()
  radius = attribute(between(drawing, "<circle", "/>"), "r")
  leg = between(drawing, "class='fixed'", "/>")
  expect attribute(leg, "y1") == radius and attribute(leg, "y2") == radius
  expect attribute(leg, "x1") < -40.0 and attribute(leg, "x2") == 0.0
}

test "a label starts at the end of its own line, and reads away from the pipe" (
  pipe: Length,
  bend_to: WholeAngle,
) {
  drawing = gauge(1, pipe, [row_of(1, bend_to)]).text()
  leg = between(drawing, "class='bent'", "</text>")
  [x, y] = between(leg, "translate(", ")").words().map(number) else panic("it isn't a point")
  expect (x - attribute(leg, "x2")).hypot(y - attribute(leg, "y2")) < 2.0

  turn = number(between(leg, "rotate(", ")"))
    + if leg.contains("anchor='end'") { 180.0 } else { 0.0 }
  expect (turn + F64(bend_to)).floor_mod(360.0) == 0.0

  // The longest label takes under 20 mm.
  view = view_box(drawing)
  expect x.hypot(y) + 20.0
    <= min(min(-view[0], -view[1]), min(view[0] + view[2], view[1] + view[3]))
}

test "a drawn line leaves the pipe at the table's angle, and stays on the dial" (
  pipe: Length,
  bend_to: WholeAngle,
) {
  drawing = gauge(1, pipe, [row_of(1, bend_to)]).text()
  radius = attribute(drawing.cut_text("<circle").1 else "", "r")
  expect (radius - if pipe <= 115 { F64(pipe) / 2.0 } else { 0.0 }).abs() < 0.001

  leg = drawing.cut_text("class='bent'").1 else ""
  (x, y) = (attribute(leg, "x1"), attribute(leg, "y1"))
  (across, down) = (attribute(leg, "x2") - x, attribute(leg, "y2") - y)
  off = ((-down).atan2(across).to_degrees() - F64(bend_to) + 180.0).floor_mod(360.0) - 180.0
  expect off.abs() < 0.01

  // It starts on the circle, at a right angle to the radius.
  expect (x.hypot(y) - radius).abs() < 0.002
  expect (x * across + y * down).abs() / across.hypot(down) < 0.005
  expect (x + across).hypot(y + down) < 72.01
  expect leg.contains(">1°</tspan> ({bend_to}°)")
}

test "every row is on one page, clear of its neighbours" (angles: [WholeAngle; 30]) {
  rows = List.filled_by(angles.size, i => row_of(i + 1, angles[i]))
  pages = paginate(rows)
  expect pages.flat_map(page => page).sorted_by(row => row.wanted) == rows

  for page in pages {
    turns = page.flat_map(row => [Int(row.bend_to), row.bend_to + 360]).sorted()
    for i in 1..turns.size { expect turns[i] - turns[i - 1] >= 5 }
  }
}

test "lines that have room share a page" {
  expect paginate([row_of(45, 47), row_of(50, 52), row_of(51, 53), row_of(90, 94)])
      .map(page => page.size)
    == [3, 1]
}

// The pipe, the wanted angle and the overbend of each row, as they're printed.
fn printed_rows(printed: Str) -> List<(Text, Text, Text)> {
  var rows = List<(Text, Text, Text)>(), pipe = ""
  for text in printed.lines() {
    match text.words().list() {
      [diameter, "mm", "pipe:", ..] => pipe = diameter
      [wanted, bend_to, ..] if wanted.ends_with("°") => rows.push((pipe, wanted, bend_to))
      else => {}
    }
  }

  rows
}

test "the gauges have one line for each printed row, however many pages it takes" (_seed: u16) {
  catalogue = samples.small_catalogue()
  sample = each(samples.any_batch(catalogue), samples.any_batch_with_parts(catalogue))
  sheet = Batch { ..sample, angles: [20, 21, 22, 90, 91, 300] }
  worked = plan.make(sheet, catalogue) catch _ { return }

  var drawn = List<(Text, Text, Text)>()
  for page in document(sheet, worked).text().split_text("<section>").list()[1..] {
    pipe = between(page, "<h1>{short(sheet.thickness)} mm sheet on the ", " mm pipe")
    for leg in page.split_text("class='bent'").list()[1..] {
      drawn.push((pipe, between(leg, "'bold'>", "<"), between(leg, "</tspan> (", ")")))
    }
  }

  expect drawn.sorted() == printed_rows(report.workshop_table(sheet, worked)).sorted()
}

test "the file has the style that draws its lines, and the encoding of its degree signs" {
  sheet = samples.one_mm_batch()
  head = document(sheet, plan.make(sheet, samples.small_catalogue())).text().cut_text("<section>").0
  expect head.contains(style.text()) and head.contains("<meta charset='utf-8'>")
}

test "only a gauge with no circle asks for a sliding bevel" {
  expect gauge(1, 115, []).text().contains("Centre the circle")
  expect gauge(1, 115.001, []).text().contains("sliding bevel")
}
