// Reads the two input files. A line that's in doubt is refused, since skipping or misreading one
// would put every later ring in the wrong year.
import ./series { Width }

pub data Reference { first_year: i32, widths: List<Width> }

pub type Problem =
  | not_a_width
  | unclear_comment
  | blank_among_widths
  | not_a_year_and_width
  | out_of_sequence(year: Int, expected: Int)
  | bad_end(BadEnd)

// A first or last width that may be padding or an end mark, and so no ring at all.
pub type BadEnd = first_is_zero | last_is_zero | last_is_zero_or_end_mark

pub type BadInput = no_rings | bad_line(number: Int, problem: Problem)

type FileKind = timber | reference

// A width, and the line that it was read from.
type Ring { width: Width, line: read Line }

const tucson_end_mark = "999"

// One width on each line, from the innermost ring to the outermost.
pub fn parse_timber(text: Str) -> List<Width> {
  // Each line with a width is one ring, and nothing between them could be a ring that was lost.
  claim if succeeds {
    result == numbered_lines(text).filter_map(line => line.width())
  }

  claim if succeeds { has_no_gap(numbered_lines(text)) }

  // The timber starts with a ring that grew, so no padding before it counts as evidence.
  claim if succeeds { result.first() is some(width) and width > 0.0 }

  // The ring that gets the date is neither padding nor an end mark.
  claim if succeeds { result.last() is some(width) and width > 0.0 }
  claim if succeeds {
    numbered_lines(text).last_where(line => line.width() is not none) is some(line)
      and line.words() != ["999"]
  }

  lines = numbered_lines(text)
  rings = timber_rings(lines)
  check_ends(rings, :timber)
  rings.map(ring => ring.width)
}

// Fails at the first line that can't be read, or that may stand for a lost ring.
fn timber_rings(lines: [Line]) -> List<Ring> {
  outermost = lines.find_last_where(line => line.width() is not none)
  var rings = List<Ring>()
  for at, line in lines {
    invariant rings.map(ring => ring.width) == lines[..at].filter_map(done => done.width())
    invariant has_width_before(lines, at) == not rings.is_empty()
    invariant if outermost is some(end) and end < at {
      rings.last() is some(ring) and ring.line.text == lines[end].text
    }

    invariant every done in 0..at {
      if has_width_before(lines, done) and outermost is some(end) and done < end {
        is_ring_or_comment(lines[done])
      }
    }

    if line.width() is some(width) {
      rings.push(Ring { width, line })
    } else if not line.words().is_empty() {
      fail line.error(:not_a_width)
    } else if not rings.is_empty() {  // Before the first width, a lost ring can't move the date.
      refuse_gap(line, is_among_widths: outermost is some(end) and at < end)
    }
  }

  rings
}

// Judges a line that's blank or only a comment. A spreadsheet writes nothing, or #N/A, #DIV/0! or
// the like, where it has no number.
fn refuse_gap(line: Line, is_among_widths: Bool) {
  match line.text.words().first() {
    none => if is_among_widths { fail line.error(:blank_among_widths) }
    some(word) => if word != "#" { fail line.error(:unclear_comment) }
  }
}

// Each line between two widths is a width too, or a comment whose # stands alone.
spec fn has_no_gap(lines: [Line]) -> Bool {
  every outer in 0..lines.size {
    every at in 0..outer {
      if lines[outer].width() is not none and has_width_before(lines, at) {
        is_ring_or_comment(lines[at])
      }
    }
  }
}

spec fn is_ring_or_comment(line: Line) -> Bool {
  line.width() is not none or line.text.words().first() == "#"
}

spec fn has_width_before(lines: [Line], at: Size) -> Bool {
  any inner in 0..min(at, lines.size) { lines[inner].width() is not none }
}

// A year and its width on each line, for consecutive years.
pub fn parse_reference(text: Str) -> Reference {
  // The reference starts with a ring that grew, so no padding before it counts as evidence.
  claim if succeeds { result.widths.first() is some(width) and width > 0.0 }

  // It ends with one too, so no ring counts as checked against padding after it.
  claim if succeeds { result.widths.last() is some(width) and width > 0.0 }

  lines = numbered_lines(text)
  var first_year: i32? = none, rings = List<Ring>()
  for line in lines {
    words = line.words()
    if words.is_empty() { continue }

    (year, width) = parse_dated_width(words) else fail line.error(:not_a_year_and_width)
    if first_year is some(first) {
      expected = Int(first) + rings.size
      if year != expected { fail line.error(:out_of_sequence(year, expected)) }
    } else {
      first_year = year
    }

    rings.push(Ring { width, line })
  }

  check_ends(rings, :reference)
  Reference {
    first_year: first_year else fail BadInput.no_rings,
    widths: rings.map(ring => ring.width),
  }
}

// A 0 at either end of either file is taken for padding, but only a timber's last 999 for an end
// mark. This is called once every line has been read, so that any other bad line is named first.
fn check_ends(rings: [Ring], kind: FileKind) {
  if rings.is_empty() { fail BadInput.no_rings }

  first = rings[0]
  if first.width == 0.0 { fail first.line.error(:bad_end(:first_is_zero)) }

  last = rings[rings.size - 1]
  match kind {
    :reference => if last.width == 0.0 { fail last.line.error(:bad_end(:last_is_zero)) }
    :timber => if last.width == 0.0 or last.line.words() == [tucson_end_mark] {
      fail last.line.error(:bad_end(:last_is_zero_or_end_mark))
    }
  }
}

fn parse_width(word: Str) -> Width? { Width.of(try word.to_float()) }

fn parse_dated_width(words: [Str]) -> (i32, Width)? {
  [year, width] = words else return none
  (try i32.of(try year.to_int()), try parse_width(width))
}

type Line { number: Int, text: Text }

// The words before any comment.
fn Line.words(self) -> List<Str> {
  (content, _) = @text.cut('#')
  content.words().list()
}

fn Line.width(self) -> Width? {
  [word] = @words() else return none
  parse_width(word)
}

fn Line.error(self, problem: Problem) -> BadInput { :bad_line(@number, problem) }

// Unicode's line ends besides LF. A comment that ran past one would hide the next ring. CR LF comes
// first, so that it counts as one.
const other_line_ends: List<Text> = [
  "\r\n",
  "\r",
  "\u{b}",
  "\u{c}",
  "\u{85}",
  "\u{2028}",
  "\u{2029}",
]

// Leaves out a byte-order mark.
fn numbered_lines(text: Str) -> List<Line> {
  var plain: Text = text, lines = List<Line>()
  for end in other_line_ends { plain = plain.replace(end, "\n") }
  for index, line in plain.trim_prefix("\u{feff}").lines() {
    lines.push(Line { number: index + 1, text: line })
  }

  lines
}

pub BadInput is Shown {
  fn text(self) -> LogLine {
    match self {
      :no_rings => "there are no ring widths"
      :bad_line(number, :not_a_width) => "line {number}: expected one width, of 0 or more"
      :bad_line(number, :unclear_comment) =>
        "line {number}: expected a width, or a comment with a space after its #"
      :bad_line(number, :blank_among_widths) => {
        advice: LogLine = "Write 0 for an absent ring, or # to group rings"
        "line {number}: a blank line among the widths may be a lost ring. {advice}"
      }
      :bad_line(number, :not_a_year_and_width) =>
        "line {number}: expected a year and then a width, of 0 or more"
      :bad_line(number, :out_of_sequence(year, expected)) =>
        "line {number}: expected the year {expected}, but found {year}"
      :bad_line(number, :bad_end(:first_is_zero)) =>
        "line {number}: the first width can't be 0. Remove the padding"
      :bad_line(number, :bad_end(:last_is_zero)) =>
        "line {number}: the last width can't be 0. Remove the padding"
      :bad_line(number, :bad_end(:last_is_zero_or_end_mark)) => {
        advice: LogLine =
          "Remove the padding or the end mark, or write 999.0 for a ring that really is so wide"
        "line {number}: the last width can't be 0 or 999. {advice}"
      }
    }
  }
}
