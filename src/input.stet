// Reads the two input files. A line that's in doubt is refused, since skipping or misreading one
// would put every later ring in the wrong year.
import ./series { Width }

pub data Reference { first_year: i32, widths: List<Width> }

pub type Problem =
  | not_a_width
  | unclear_comment
  | blank_among_widths
  | padded_start
  | padded_reference_end
  | padding_or_end_mark
  | not_a_year_and_width
  | out_of_sequence(year: Int, expected: Int)

pub type BadInput = no_rings | bad_line(number: Int, problem: Problem)

const tucson_end_mark = "999"

// One width on each line, from the innermost ring to the outermost.
pub fn parse_timber(text: Str) -> List<Width> {
  // Each line with a width is one ring, and nothing between them could be a ring that was lost.
  claim if succeeds {
    result == numbered_lines(text).filter_map(line => line.width())
  }

  claim if succeeds { has_no_gap(numbered_lines(text)) }

  // The timber starts with a ring that grew, so no padding before it counts as evidence.
  claim if succeeds { result.first() is some(width) and width > 0.0 }

  // The ring that gets the date is neither padding nor an end mark.
  claim if succeeds { result.last() is some(width) and width > 0.0 }
  claim if succeeds {
    numbered_lines(text).last_where(line => line.width() is not none) is some(line)
      and line.words() != ["999"]
  }

  lines = numbered_lines(text)
  outermost = lines.find_last_where(line => line.width() is not none)
  var widths = List<Width>()
  for at, line in lines {
    invariant widths == lines[..at].filter_map(done => done.width())
    invariant has_width_before(lines, at) == not widths.is_empty()
    invariant every done in 0..at {
      if has_width_before(lines, done) and outermost is some(end) and done < end {
        is_ring_or_comment(lines[done])
      }
    }

    if line.width() is some(width) {
      widths.push(width)
    } else if not line.words().is_empty() {
      fail line.error(:not_a_width)
    } else if not widths.is_empty() {  // Before the first width, a lost ring can't move the date.
      // A spreadsheet writes nothing, or #N/A, #DIV/0! or the like, where it has no number.
      match line.text.words().first() {
        none => if outermost is some(end) and at < end { fail line.error(:blank_among_widths) }
        some(word) => if word != "#" { fail line.error(:unclear_comment) }
      }
    }
  }

  last_line = lines[outermost else fail BadInput.no_rings]
  if widths.first() == 0.0 {
    first_line = lines.first_where(line => line.width() is not none) else panic("a width was read")
    fail first_line.error(:padded_start)
  }

  if widths.last() == 0.0 or last_line.words() == [tucson_end_mark] {
    fail last_line.error(:padding_or_end_mark)
  }

  widths
}

// Each line between two widths is a width too, or a comment whose # stands alone.
spec fn has_no_gap(lines: [Line]) -> Bool {
  every outer in 0..lines.size {
    every at in 0..outer {
      if lines[outer].width() is not none and has_width_before(lines, at) {
        is_ring_or_comment(lines[at])
      }
    }
  }
}

spec fn is_ring_or_comment(line: Line) -> Bool {
  line.width() is not none or line.text.words().first() == "#"
}

spec fn has_width_before(lines: [Line], at: Size) -> Bool {
  any inner in 0..min(at, lines.size) { lines[inner].width() is not none }
}

// A year and its width on each line, for consecutive years.
pub fn parse_reference(text: Str) -> Reference {
  // The reference starts with a ring that grew, so no padding before it counts as evidence.
  claim if succeeds { result.widths.first() is some(width) and width > 0.0 }

  // It ends with one too, so no ring counts as checked against padding after it.
  claim if succeeds { result.widths.last() is some(width) and width > 0.0 }

  lines = numbered_lines(text).filter(line => not line.words().is_empty())
  var first_year: i32? = none, widths = List<Width>()
  for line in lines {
    (year, width) = parse_dated_width(line.words()) else fail line.error(:not_a_year_and_width)
    if first_year is some(first) {
      expected = Int(first) + widths.size
      if year != expected { fail line.error(:out_of_sequence(year, expected)) }
    } else {
      first_year = year
    }

    widths.push(width)
  }

  if widths.first() == 0.0 { fail lines[0].error(:padded_start) }
  if widths.last() == 0.0 { fail lines[lines.size - 1].error(:padded_reference_end) }
  Reference { first_year: first_year else fail BadInput.no_rings, widths }
}

fn parse_width(word: Str) -> Width? { Width.of(try word.to_float()) }

fn parse_dated_width(words: [Str]) -> (i32, Width)? {
  [year, width] = words else return none
  (try i32.of(try year.to_int()), try parse_width(width))
}

type Line { number: Int, text: Text }

// The words before any comment.
fn Line.words(self) -> List<Str> {
  (content, _) = @text.cut('#')
  content.words().list()
}

fn Line.width(self) -> Width? {
  [word] = @words() else return none
  parse_width(word)
}

fn Line.error(self, problem: Problem) -> BadInput { :bad_line(@number, problem) }

// Unicode's line ends besides LF. A comment that ran past one would hide the next ring. CR LF comes
// first, so that it counts as one.
const other_line_ends: List<Text> = [
  "\r\n",
  "\r",
  "\u{b}",
  "\u{c}",
  "\u{85}",
  "\u{2028}",
  "\u{2029}",
]

// Leaves out a byte-order mark.
fn numbered_lines(text: Str) -> List<Line> {
  var plain: Text = text, lines = List<Line>()
  for end in other_line_ends { plain = plain.replace(end, "\n") }
  for index, line in plain.trim_prefix("\u{feff}").lines() {
    lines.push(Line { number: index + 1, text: line })
  }

  lines
}

pub BadInput is Shown {
  fn text(self) -> LogLine {
    match self {
      :no_rings => "there are no ring widths"
      :bad_line(number, :not_a_width) => "line {number}: expected one width, of 0 or more"
      :bad_line(number, :unclear_comment) =>
        "line {number}: expected a width, or a comment with a space after its #"
      :bad_line(number, :blank_among_widths) => {
        advice: LogLine = "Write 0 for an absent ring, or # to group rings"
        "line {number}: a blank line among the widths may be a lost ring. {advice}"
      }
      :bad_line(number, :padded_start) =>
        "line {number}: the first width can't be 0. Remove the padding"
      :bad_line(number, :padded_reference_end) =>
        "line {number}: the last width can't be 0. Remove the padding"
      :bad_line(number, :padding_or_end_mark) => {
        advice: LogLine =
          "Remove the padding or the end mark, or write 999.0 for a ring that really is so wide"
        "line {number}: the last width can't be 0 or 999. {advice}"
      }
      :bad_line(number, :not_a_year_and_width) =>
        "line {number}: expected a year and then a width, of 0 or more"
      :bad_line(number, :out_of_sequence(year, expected)) =>
        "line {number}: expected the year {expected}, but found {year}"
    }
  }
}
