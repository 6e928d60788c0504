// Reads the file that describes a batch of sheet. README.md shows its format.
import ./stretch_limit
import ./units {
  Degrees, Length, Millimetres, PartAngle, Percent, Reading, StretchLimit, Tolerance, WholeAngle,
  half_turn,
}

pub data TestBend { line: Int, pipe: Length, bent_to: Reading, sprang_to: Reading }
  where bent_to > 0

pub data PartBend { angle: PartAngle, is_reversed: Bool, pipe: Length }

// Each bend lies between the leg at its own position and the next.
pub data Part { name: Text, legs: List<Length>, bends: List<PartBend> }
  where legs.size == bends.size + 1

// The radius is the inside one, after letting go.
pub data WantedCurve { radius: Length, angle: WholeAngle }

// `pipes` and `angles` are sorted, and have no repeats. The parts use only those pipes.
pub data Batch {
  thickness: Length,
  limit: StretchLimit,
  tolerance: Tolerance,
  pipes: List<Length>,
  angles: List<WholeAngle>,
  tests: List<TestBend>,
  parts: List<Part> = [],
  curves: List<WantedCurve> = [],
} where not tests.is_empty()

// The angles in a pipe's table: the batch's own, and those that parts ask of this pipe.
pub fn Batch.angles_on(self, pipe: Length) -> List<WholeAngle> {
  claim if @parts.is_empty() { result == @angles }
  claim every angle: WholeAngle {
    result.has(angle)
      == (@angles.has(angle) or any part in @parts {
        any bend in part.bends { bend.pipe == pipe and bend.angle == angle }
      })
  }

  var angles = copy @angles
  for part in @parts {
    for bend in part.bends {
      if bend.pipe == pipe and not angles.has(bend.angle) {
        angles.insert(angles.partition_point(angle => angle < bend.angle), bend.angle)
      }
    }
  }

  angles
}

// `line` is none if the mistake is something that's missing.
pub data Mistake { line: Int?, message: Text }

const usual_tolerance: Tolerance = 1
const usual_angles: List<WholeAngle> = [15, 30, 45, 60, 75, 90, 105, 120, 135, 150, 165, 180]

// One line's values, after its keyword.
data Entry { line: Int, keyword: Str, values: List<Str> }

fn entries(text: Str) -> List<Entry> {
  var found = List<Entry>()

  // Some editors begin a file with a byte-order mark, and some end a line with a lone CR.
  lines = text.trim_prefix("\u{feff}").lines().flat_map(line => line.split('\r').list())
  for index, line in lines {
    words = line.cut('#').0.words().list()
    keyword = words.first() else continue
    found.push(Entry { line: index + 1, keyword, values: copy words[1..] })
  }

  found
}

fn Entry.mistake(self, message: Str) -> Mistake { Mistake { line: @line, message } }

// Returns the value of a setting that can be given only once.
fn Entry.only_value(self, is_repeat: Bool) -> Str {
  if is_repeat { fail @mistake("{@keyword} is given twice") }
  [value] = @values else fail @mistake("{@keyword} takes one number")
  value
}

fn Entry.length(self, word: Str) -> Length {
  if Millimetres.read(word) is some(n) and Length.of(n) is some(length) { return length }
  fail @mistake("'{word}' isn't a length in mm from 0.001 to 100000, with up to 3 decimals")
}

fn Entry.limit(self, word: Str) -> StretchLimit {
  // The sign is required, so that nobody's 0.2 for a fifth is read as 0.2%.
  if word.strip_suffix("%") is some(digits)
      and Percent.read(digits) is some(n)
      and StretchLimit.of(n) is some(limit) {
    return limit
  }

  fail @mistake("'{word}' isn't a stretch from 0.1% to 100%, such as 12% or 7.5%")
}

fn Entry.tolerance(self, word: Str) -> Tolerance {
  if Degrees.read(word) is some(n) and Tolerance.of(n) is some(tolerance) { return tolerance }
  fail @mistake("'{word}' isn't a tolerance from 0.5 to 360 degrees, with up to 2 decimals")
}

fn Entry.reading(self, word: Str) -> Reading {
  if Degrees.read(word) is some(n) and Reading.of(n) is some(reading) { return reading }
  fail @mistake("'{word}' isn't an angle from 0 to 360 degrees, with up to 2 decimals")
}

fn Entry.whole_angle(self, word: Str) -> WholeAngle {
  if word.to_int() is some(n) and WholeAngle.of(n) is some(angle) { return angle }
  fail @mistake("'{word}' isn't a whole number of degrees from 1 to 360")
}

fn Entry.test_bend(self) -> TestBend {
  [pipe, bent_to, sprang_to] = @values
    else fail @mistake("test takes three numbers: the pipe, the angle bent to and the angle after")

  bent = @reading(bent_to)
  if bent == 0 {
    fail @mistake("a test has to be bent to more than 0 degrees")
  }

  TestBend { line: @line, pipe: @length(pipe), bent_to: bent, sprang_to: @reading(sprang_to) }
}

fn Entry.curve(self) -> WantedCurve {
  [radius, angle] =
    @values else fail @mistake("curve takes two numbers: the inside radius and the angle")

  WantedCurve { radius: @length(radius), angle: @whole_angle(angle) }
}

// A part as it's written. Its pipes are settled last, since they may be listed further down.
data Sketch { line: Int, legs: List<Length>, bends: List<SketchedBend> }
data SketchedBend { angle: PartAngle, is_reversed: Bool, pipe: Length? }

fn Entry.sketched_bend(self, word: Str) -> SketchedBend {
  (degrees, diameter) = word.cut('@')
  if degrees.to_int() is some(turn) and turn != 0 and -half_turn <= turn <= half_turn {
    pipe: Length? = if diameter is some(digits) { @length(digits) } else { none }
    return SketchedBend { angle: turn.abs(), is_reversed: turn < 0, pipe }
  }

  fail @mistake("'{word}' isn't a bend of 1 to 180 whole degrees, such as 90, -45 or 90@21.3")
}

fn Entry.part_name(self, word: Str) -> Text {
  // Bytes that weren't UTF-8 have become U+FFFD by now.
  if word.has_controls() or word.contains("\u{fffd}") {
    fail @mistake("part names must be plain UTF-8 text")
  }

  word
}

// Returns the part's name too.
fn Entry.sketch(self) -> (Text, Sketch) {
  if @values.size < 4 or @values.size % 2 != 0 {
    fail @mistake(
      "part takes a name, and then legs with a bend between each two, such as 'part lid 15 90 200'"
    )
  }

  name = @part_name(@values[0])
  var legs = List<Length>(), bends = List<SketchedBend>()
  for at, word in @values[1..] {
    if at % 2 == 0 { legs.push(@length(word)) } else { bends.push(@sketched_bend(word)) }
  }

  (name, Sketch { line: @line, legs, bends })
}

fn Sketch.with_pipes(self, name: Str, pipes: [Length], usual_pipe: Length) -> Part {
  bends = @bends.map(bend => {
    pipe = bend.pipe else usual_pipe
    if not pipes.has(pipe) {
      fail Mistake { line: @line, message: "no pipes line lists a {units.short(pipe)} mm pipe" }
    }

    PartBend { angle: bend.angle, is_reversed: bend.is_reversed, pipe }
  })

  Part { name, legs: @legs, bends }
}

fn missing(what: Str) -> Mistake {
  Mistake { line: none, message: "there's no line for {what}" }
}

pub fn parse(text: Str) -> Batch {
  var thickness: Length? = none, limit: StretchLimit? = none, tolerance: Tolerance? = none
  var pipes = List<Length>(), angles = List<WholeAngle>(), tests = List<TestBend>()
  var sketches = Map<Text, Sketch>(), curves = List<WantedCurve>()

  for entry in entries(text) {
    keyword = entry.keyword
    match keyword {
      "thickness" => thickness = entry.length(entry.only_value(thickness is not none))
      "stretch" => limit = entry.limit(entry.only_value(limit is not none))
      "tolerance" => tolerance = entry.tolerance(entry.only_value(tolerance is not none))
      "pipes" | "angles" if entry.values.is_empty() => {
        fail entry.mistake("{keyword} takes one or more numbers")
      }
      "pipes" => for word in entry.values { pipes.push(entry.length(word)) }
      "angles" => for word in entry.values { angles.push(entry.whole_angle(word)) }
      "test" => tests.push(entry.test_bend())
      "curve" => curves.push(entry.curve())
      "part" => {
        (name, sketch) = entry.sketch()
        if sketches.has(name) { fail entry.mistake("there's already a part named '{name}'") }
        sketches[name] = sketch
      }
      else => {
        fail entry.mistake(
          "'{keyword}' isn't thickness, stretch, pipes, test, angles, tolerance, curve or part"
        )
      }
    }
  }

  if pipes.is_empty() {
    fail missing("the pipes' outside diameters, such as 'pipes 12 21.3'")
  }

  if tests.is_empty() { fail missing("a test bend, such as 'test 21.3 90 85'") }

  pipes.sort()
  pipes.dedup()
  angles.sort()
  angles.dedup()

  sheet = Batch {
    thickness: thickness else fail missing("the thickness, such as 'thickness 0.9'"),
    limit: limit else fail missing("the stretch limit, such as 'stretch 12%'"),
    tolerance: tolerance else usual_tolerance,
    pipes,
    angles: if angles.is_empty() { usual_angles } else { angles },
    tests,
    curves,
  }

  usual_pipe = stretch_limit.usual_pipe(sheet.thickness, sheet.limit, sheet.pipes)
  parts = sketches.map((name, sketch) => sketch.with_pipes(name, sheet.pipes, usual_pipe))
  Batch { ..sheet, parts }
}
