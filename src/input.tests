expect parse_timber("\u{feff}# beam 4\r\n\r\n1.25\r\n\t0 # absent\r\n98") == [1.25, 0.0, 98.0]
expect parse_timber("# nothing yet\n") fails BadInput.no_rings

test "a timber's line has to be one width" {
  line = each("-0.1", "nan", "inf", "1e999", "1,25", "wide", "1450 1.2")
  expect parse_timber("1.0\n\n{line}\n") fails BadInput.bad_line(3, :not_a_width)
}

test "widths read back as they were written" (first: Width, rest: List<Width>) {
  widths = [first] + rest
  timber = widths.map(width => "{width}").join("\n")
  if first == 0.0 {
    expect parse_timber(timber) fails BadInput.bad_line(1, :bad_end(:first_is_zero))
    expect parse_timber("1.5\n{timber}\n1.5") == [1.5] + widths + [1.5]
  } else if widths.last() == 0.0 or widths.last() == 999.0 {
    expect parse_timber(timber) fails BadInput.bad_line(
      widths.size,
      :bad_end(:last_is_zero_or_end_mark),
    )
    expect parse_timber("{timber}\n1.5") == widths + [1.5]
  } else {
    expect parse_timber(timber) == widths
  }
}

test "a comment ends at a carriage return, as in a file from an old Mac" {
  expect parse_timber("1.5\n# sapwood\r0.9\r0.8\r") == [1.5, 0.9, 0.8]
  expect parse_reference("1200 1 # first\r1201 2\r").widths == [1.0, 2.0]
}

// Everything that Unicode says ends a line.
table LineEnd         | text: Str {
  line_feed           | "\n"
  carriage_return     | "\r"
  both                | "\r\n"
  vertical_tab        | "\u{b}"
  form_feed           | "\u{c}"
  next_line           | "\u{85}"
  line_separator      | "\u{2028}"
  paragraph_separator | "\u{2029}"
}

type Remark = no_remark | beside | below

// A ring's width, and how its line is written.
data Entry { width: Width, remark: Remark, end: LineEnd }

fn Entry.written(self) -> Text {
  match @remark {
    :no_remark => "{@width}{@end.text}"
    :beside => "{@width} # narrow{@end.text}"
    :below => "{@width}{@end.text}# sapwood{@end.text}"
  }
}

test "every ring is read, however the lines end" (first: Entry, rest: List<Entry>) {
  entries = [first] + rest
  var timber = "1.5\n", reference = "-1 1.5\n"  // A drawn width may be unfit for an end.
  for year, entry in entries {
    timber.add(entry.written())
    reference.add("{year} {entry.written()}")
  }

  widths = [1.5] + entries.map(entry => entry.width) + [1.5]
  expect parse_timber("{timber}1.5") == widths
  expect parse_reference("{reference}{entries.size} 1.5") == Reference { first_year: -1, widths }
}

test "each line end counts once in a bad line's number" {
  end = each(LineEnd.all).text
  expect parse_timber("1{end}{end}wide{end}") fails BadInput.bad_line(3, :not_a_width)
}

test "a spreadsheet's error in place of a width isn't skipped as a comment" {
  cell = each("#N/A", "#DIV/0!", "#VALUE!", "#####")
  expect parse_timber("1.5\n{cell}\n0.8\n") fails BadInput.bad_line(2, :unclear_comment)
}

type Piece = mark | space | digit | letters | slash

table spelling(piece: Piece) -> Str {
  :mark    => "#"
  :space   => " "
  :digit   => "7"
  :letters => "NA"
  :slash   => "/"
}

type Cell = List<Piece> where it.size <= 5

test "only a plain comment among the rings is passed over" (cell: Cell) {
  line = cell.map(piece => spelling(piece)).join("")
  timber = "1.5\n{line}\n0.8\n"
  if line.words().first() == "#" {
    expect parse_timber(timber) == [1.5, 0.8]
  } else {
    // It's counted as a ring, or else the file is refused.
    rings = parse_timber(timber).size catch :bad_line(2, _) { return }
    expect rings == 3
  }
}

// What a line of a timber's file may hold.
table Row       | text: Str       | is_ring: Bool | is_blank: Bool {
  ring          | "1.5"           | true          | false
  remarked_ring | " 1.5 # narrow" | true          | false
  comment       | "# sapwood"     | false         | false
  group_mark    | "\t#"           | false         | false
  empty         | ""              | false         | true
  white_space   | " \t"           | false         | true
}

test "a timber is refused at its first blank line between widths, and only there" (
  rows: List<Row>,
  end: LineEnd,
) {
  timber = rows.map(row => "{row.text}{end.text}").join("")
  for at, row in rows {
    if row.is_blank and rows[..at].any(it => it.is_ring) and rows[at..].any(it => it.is_ring) {
      expect parse_timber(timber) fails BadInput.bad_line(number, :blank_among_widths)
        and number == at + 1
      return
    }
  }

  rings = rows.count(row => row.is_ring)
  if rings == 0 {
    expect parse_timber(timber) fails BadInput.no_rings
  } else {
    expect parse_timber(timber) == List.filled(rings, 1.5)
  }
}

test "of a blank line among the widths and another bad line, the earlier is named" {
  expect parse_timber("1\n\nwide\n2\n") fails BadInput.bad_line(2, :blank_among_widths)
  expect parse_timber("1\nwide\n\n2\n") fails BadInput.bad_line(2, :not_a_width)
}

// Each way to write a whole number.
fn each_spelling(number: Int) -> Text {
  signs: List<Str> = if number == 0 { ["", "+", "-"] } else { ["", "+"] }
  "{each(signs)}{each("", "0")}{number}{each("", ".", ".0", ".00", "e0")}"
}

test "a last width is refused just if it's 0 or a bare 999, whatever follows it" {
  number = each(0, 1, 99, 999, 9990)
  word = each_spelling(number)
  timber = "# beam\n1.5\n {word}{each("", "\t\r\n", "#end", " # 7\n\n# end\n \n")}"
  if number == 0 or word == "999" {
    expect parse_timber(timber) fails BadInput.bad_line(3, :bad_end(:last_is_zero_or_end_mark))
  } else {
    expect parse_timber(timber) == [1.5, F64(number)]
  }
}

test "a first width is refused just if it's 0, whatever comes before it" {
  number = each(0, 1, 999)
  word = each_spelling(number)
  heading = each("# oak\n\n", "\u{feff}\r\n#7\r")
  timber = "{heading}{word} # pith\n1.5"
  reference = "{heading}1200 {word}\n1201 1.5"
  if number == 0 {
    expect parse_timber(timber) fails BadInput.bad_line(3, :bad_end(:first_is_zero))
    expect parse_reference(reference) fails BadInput.bad_line(3, :bad_end(:first_is_zero))
  } else {
    expect parse_timber(timber) == [F64(number), 1.5]
    expect parse_reference(reference).widths == [F64(number), 1.5]
  }
}

expect parse_timber("1e-999\n1.5") fails BadInput.bad_line(1, :bad_end(:first_is_zero))

test "any other bad line is named before the first width, and that before the last" {
  expect parse_timber("0\n1\nwide") fails BadInput.bad_line(3, :not_a_width)
  expect parse_timber("0\n\n1") fails BadInput.bad_line(2, :blank_among_widths)
  expect parse_timber("0\n1\n#N/A") fails BadInput.bad_line(3, :unclear_comment)
  expect parse_timber(each("0", "0\n1\n0", "0\n1\n999")) fails BadInput.bad_line(
    1,
    :bad_end(:first_is_zero),
  )
  expect parse_reference("1 0\n2 0\nwide") fails BadInput.bad_line(3, :not_a_year_and_width)
  expect parse_reference("1 0\n3 0") fails BadInput.bad_line(2, :out_of_sequence(3, 2))
  expect parse_reference(each("1 0", "1 0\n2 1\n3 0")) fails BadInput.bad_line(
    1,
    :bad_end(:first_is_zero),
  )
}

test "a reference's last width is refused just if it's 0, whatever follows it" {
  number = each(0, 1, 999)
  word = each_spelling(number)
  reference = "1200 1.5\n\n1201 {word}{each("", "\t\r\n", "#end", " # 7\n\n# end\n \n")}"
  if number == 0 {
    expect parse_reference(reference) fails BadInput.bad_line(3, :bad_end(:last_is_zero))
  } else {
    expect parse_reference(reference).widths == [1.5, F64(number)]
  }
}

test "a 0 or a 999 is a ring anywhere else" {
  number = each(0, 999)
  word = each_spelling(number)
  expect parse_timber("1.5\n{word}\n{word}\n1.5") == [1.5, F64(number), F64(number), 1.5]
  expect parse_reference("1200 1.5\n1201 {word}\n1202 1.5").widths == [1.5, F64(number), 1.5]
}

test "a reference may have blank lines anywhere" {
  expect parse_reference("\n1200 1\n\n \t\n1201 2\n\n").widths == [1.0, 2.0]
}

test "a comment needs no space where it can't stand for a lost ring" {
  expect parse_timber("#beam4\n#####\n1.5#pith\n0.8 #bark\n") == [1.5, 0.8]
  expect parse_reference("#oak\n1200 1\n#thin\n1201 2\n").widths == [1.0, 2.0]
}

test "a reference may start before the common era, and has a year 0" {
  expect parse_reference("-1 0.9\n0\t1.1 # 1 BC\n1 1\n")
    == Reference { first_year: -1, widths: [0.9, 1.1, 1.0] }
  expect parse_reference("-1 0.9\n1 1.1\n") fails BadInput.bad_line(2, :out_of_sequence(1, 0))
}

expect parse_reference("") fails BadInput.no_rings

test "a reference can't skip a year, repeat one or run backward" {
  year = each(1202, 1200, 1199)
  expect parse_reference("1200 1\n{year} 1\n") fails BadInput.bad_line(
    2,
    :out_of_sequence(year, 1201),
  )
}

test "a reference's line has to be a year and a width" {
  line = each("1200", "1200 1 1", "1200.5 1", "1200 -1", "AD1200 1", "9223372036854775807 1")
  expect parse_reference(line) fails BadInput.bad_line(1, :not_a_year_and_width)
}

test "a year has to fit in 32 bits" {
  expect parse_reference("2147483647 1").first_year == 2147483647
  expect parse_reference(each("2147483648 1", "-2147483649 1")) fails BadInput.bad_line(
    1,
    :not_a_year_and_width,
  )
}
