// Files that can't be read or have a bad line, and the layouts that are accepted.
import ../main { dated, refused, run_command }
import ./lab {
  lab_files, sample_beam, sample_reference, sample_reference_until, write_files, write_samples,
}

with Fs, Disk = lab_files()

test "a file that's missing or of the wrong kind exits with 2" {
  (timber, reference, message) = each(
    ("beam", "lost", `"lost": no such file or folder`),
    ("latin1", "reference", `"latin1": it isn't UTF-8 text`),
    ("reference", "beam", "reference: line 1: expected one width, of 0 or more"),
    (
      "sheet",
      "reference",
      "sheet: line 2: expected a width, or a comment with a space after its #",
    ),
    ("beam", "peg", "peg: line 1: expected a year and then a width, of 0 or more"),
  )
  expect run_command([timber, reference]) == refused(message)
}

test "a bad file among several, or a name that's given twice, exits with 2" {
  (arguments, message) = each<(List<Text>, Text)>(
    (["beam", "lost", "reference"], `"lost": no such file or folder`),
    (["beam", "stranger", "lost"], `"lost": no such file or folder`),
    (["sheet", "latin1", "reference"], `"latin1": it isn't UTF-8 text`),
    (["latin1", "sheet", "reference"], `"latin1": it isn't UTF-8 text`),
    (["beam", "reference", "reference"], "reference: line 1: expected one width, of 0 or more"),
    (["beam", "beam", "reference"], "beam: this timber is named twice"),
    (["peg", "beam", "peg", "reference"], "peg: this timber is named twice"),
  )
  expect run_command(arguments) == refused(message)
}

test "the sample beam is refused if one of its cells is empty" {
  var beam = sample_beam
  beam[79] = ""
  expect run_command(write_samples(beam)) == refused(
    "beam.txt: line 80: a blank line among the widths may be a lost ring. "
      + "Write 0 for an absent ring, or # to group rings"
  )
}

test "blank lines around the widths or in the reference, an inner 0 and # lines are accepted" {
  var beam = sample_beam, reference = sample_reference_until(1487)
  beam[30] = "0"
  beam = ["", beam[0], " "] + beam[1..70] + ["#", "# sapwood"] + beam[70..] + ["", "# end", ""]
  reference.insert(81, "")
  reference.insert(31, "")
  expected = """
    Dated: the outermost measured ring grew in 1487.
    The old module agrees.

    Timber: 84 rings. Reference: 1370 to 1487.

           year  overlap     r     t  rank t
    best   1487       84  0.71  9.18   11.34
    rival  1435       66  0.33  2.87    1.92
    rival  1453       84  0.23  2.19    1.70
    rival  1473       84  0.23  2.18    0.41
    rival  1429       60  0.23  1.85    1.35
    """
  expect run_command(write_samples(beam, reference)) == dated(expected)
}

test "a byte-order mark, other line ends, comments and a reference's last 999 are accepted" {
  beam = sample_beam[..2] + ["3.68 # knot", "# heartwood"] + sample_beam[3..]
  reference = sample_reference + ["1530 999"]
  names = write_files([
    ("beam.txt", "\u{feff}{beam.join("\r")}\r"),
    ("reference.txt", "{reference.join("\r\n")}\r\n"),
  ])
  expected = """
    Dated: the outermost measured ring grew in 1487.
    The old module agrees.

    Timber: 84 rings. Reference: 1370 to 1530.

           year  overlap     r      t  rank t
    best   1487       84  0.84  14.31   14.32
    rival  1544       70  0.36   3.21    1.71
    rival  1558       56  0.39   3.18   -0.54
    rival  1510       84  0.25   2.40    1.99
    rival  1435       66  0.26   2.21    1.23
    """
  expect run_command(names) == dated(expected)
}
