// Draws gauges at full size, as an HTML file with one on each printed page. A gauge shows the end
// of the pipe, the leg that's held still, and a line for where the other leg has to be bent to.
import markup
import ./batch { Batch }
import ./geometry { Row }
import ./plan { Plan }
import ./units { Length, full_turn, short }

// In millimetres. With its labels a gauge is 190 wide, which fits both A4 and Letter.
const dial_radius = 72.0
const largest_drawn_pipe: Length = 115

// Lines that are closer than this many degrees would have their labels overlap.
const least_gap = 5

fn is_crowded(page: [Row], row: Row) -> Bool {
  page.any(other => {
    gap = (other.bend_to - row.bend_to).abs()
    min(gap, full_turn - gap) < least_gap
  })
}

spec fn count_of(rows: [Row], wanted: Int, bend_to: Int) -> Int {
  rows.count(row => row.wanted == wanted and row.bend_to == bend_to)
}

// Puts each row on the first page that has room for it.
fn paginate(rows: [Row]) -> List<List<Row>> {
  claim every wanted: Int, bend_to: Int {
    result.sum(page => count_of(page, wanted, bend_to)) == count_of(rows, wanted, bend_to)
  }

  var pages = List<List<Row>>()
  for done, row in rows {
    invariant every wanted: Int, bend_to: Int {
      pages.sum(page => count_of(page, wanted, bend_to)) == count_of(rows[..done], wanted, bend_to)
    }

    if pages.find_where(page => not is_crowded(page, row)) is some(at) {
      pages[at].push(row)
    } else {
      pages.push([row])
    }
  }

  pages
}

// The pipe's centre is the origin, and y points down.
data Point { x: F64, y: F64 }

// The point on the sheet's inner face that's `distance` past where it leaves the pipe. The sheet
// comes in from the left, passes under the pipe, and is bent upward.
fn on_leg(radius: F64, degrees: Int, distance: F64) -> Point {
  turn = F64(degrees).to_radians()
  Point {
    x: radius * turn.sin() + distance * turn.cos(),
    y: radius * turn.cos() - distance * turn.sin(),
  }
}

fn mm(length: F64) -> Text { length.to_fixed(3) }

fn line(class: Str, from: Point, to: Point) -> Html {
  "<line class='{class}' x1='{mm(from.x)}' y1='{mm(from.y)}' x2='{mm(to.x)}' y2='{mm(to.y)}'/>\n"
}

fn bent_leg(radius: F64, length: F64, row: Row) -> Html {
  // A label that points left is turned over, so that it isn't upside down.
  (turn, anchor) = if 90 < row.bend_to < 270 {
    (180 - row.bend_to, "end")
  } else {
    (-row.bend_to, "start")
  }

  at = on_leg(radius, row.bend_to, length + 1.5)
  leg = line("bent", on_leg(radius, row.bend_to, 0.0), on_leg(radius, row.bend_to, length))
  """
    {leg}<text transform='translate({mm(at.x)} {mm(at.y)}) rotate({turn})' y='1.1'
      text-anchor='{anchor}'><tspan font-weight='bold'>{row.wanted}°</tspan> ({row.bend_to}°)</text>

    """
}

const with_pipe = "Centre the circle on the pipe's end, with the fixed leg along the grey line."
const without_pipe = "This pipe is too large to draw, so set a sliding bevel from the grey line."

fn gauge(thickness: Length, pipe: Length, rows: [Row]) -> Html {
  is_drawn = pipe <= largest_drawn_pipe
  radius = if is_drawn { F64(pipe) / 2.0 } else { 0.0 }
  length = (dial_radius * dial_radius - radius * radius).sqrt()
  fixed = line("fixed", on_leg(radius, 0, -length), on_leg(radius, 0, 0.0))
  legs = rows.map(row => bent_leg(radius, length, row))

  """
    <section>
    <h1>{short(thickness)} mm sheet on the {short(pipe)} mm pipe</h1>
    <p>{if is_drawn { with_pipe } else { without_pipe }}
    Bend to the line for the <b>angle you want</b>, and let go. Its overbend is in brackets.</p>
    <svg width='190mm' height='205mm' viewBox='-95 -95 190 205'>
    {fixed}<circle r='{mm(radius)}'/>
    <path d='M-2 0H2M0 -2V2'/>
    {legs}<path d='M-50 99v3h100v-3'/>
    <text y='107' text-anchor='middle'>Print at 100%. This bar should measure 100 mm.</text>
    </svg>
    </section>

    """
}

// Gauges that were saved earlier are known by this, so they couldn't be replaced if it changed.
pub const opening: Html =
  "<!doctype html>\n<meta charset='utf-8'>\n<title>Overbend gauges</title>\n"

const style: Html = embed "gauge_style.html"

pub fn document(sheet: Batch, worked: Plan) -> Html {
  // A gauge has only angles from its own pipe's table.
  claim before gauge(_, pipe, rows) {
    any table in worked.tables {
      table.pipe == pipe
        and table.outcome is :allowed(found)
        and every row in rows { count_of(found.rows, row.wanted, row.bend_to) > 0 }
    }
  }

  var pages = List<Html>()
  for table in worked.tables {
    :allowed(found) = table.outcome else continue
    for rows in paginate(found.rows) { pages.push(gauge(sheet.thickness, table.pipe, rows)) }
  }

  "{opening}{style}{pages}"
}
