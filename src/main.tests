import system { FakeDisk, FakeEnv, FakeLog, FakeStdout }
import ./examples
import ./legacy { Legacy, OldDate }
import ./made_up { chronology, reference_first_year, reference_widths, timber_widths }
import ./sliding { slide }

fn timber_file(widths: [Width]) -> List<u8> {
  widths.map(width => "{width}\n").join("").into_bytes()
}

// A copy in another unit counts as another timber, but has just the same indices and scores.
fn doubled_file(widths: [Width]) -> List<u8> {
  timber_file(widths.map(width => Width(2.0 * width)))
}

fn lab_files() -> FakeDisk {
  var reference = ""
  for at, width in reference_widths(1) { reference.add("{reference_first_year + at} {width}\n") }

  var disk = FakeDisk.new()
  disk.files["reference"] = reference.into_bytes()
  disk.files["beam"] = timber_file(timber_widths(1, 1450, 100))
  disk.files["twin"] = doubled_file(timber_widths(1, 1450, 100))
  disk.files["stranger"] = timber_file(timber_widths(2, 1450, 100))
  disk.files["peg"] = timber_file(timber_widths(1, 1450, 1))
  miscounted = timber_widths(1, 1450, 200)
  disk.files["miscounted"] = timber_file(miscounted[..160] + miscounted[161..])
  disk.files["sheet"] = copy "1.5\n#N/A\n0.8\n".bytes
  disk.files["latin1"] = [0x31, 0x20, 0x23, 0xb5]
  disk
}

with Fs, Disk = lab_files()

data CommandResult { exit_code: u8, stdout: Text = "", stderr: List<Text> = [] }

fn CommandResult.lines(self) -> List<Text> { lines_of(@stdout) }

fn run_command(arguments: [Text]) -> CommandResult {
  with Env = FakeEnv.new(), Log = FakeLog.new(), Stdout, Console = FakeStdout.new() {
    Env.arguments = arguments
    exit_code = main()
    CommandResult { exit_code, stdout: system.decode_file_name(Stdout.out), stderr: Log.lines }
  }
}

fn dated(report: Str) -> CommandResult { CommandResult { exit_code: 0, stdout: "{report}\n" } }

fn undated(report: Str) -> CommandResult { CommandResult { exit_code: 1, stdout: "{report}\n" } }

fn refused(message: Str, exit_code: u8 = 2) -> CommandResult {
  CommandResult { exit_code, stderr: ["ringdate: {message}"] }
}

test "a dated timber's year is shown beside four rivals" {
  ran = run_command(["beam", "reference"])
  expect ran.exit_code == 0
  lines = ran.lines()
  expect lines[0] == "Dated: the outermost measured ring grew in 1450."
  expect lines[3] == "Timber: 100 rings. Reference: 1200 to 1599."
  expect lines[6].starts_with("best   1450      100")
  expect lines[7..].size == 4 and lines[7..].all(line => line.starts_with("rival"))
}

test "the rows are the five years with the highest t-values, whether or not there's a date" {
  (file, forest) = each(("beam", 1), ("stranger", 2))
  var left =
    slide(Series.detrend(timber_widths(forest, 1450, 100)), chronology(reference_widths(1)))
  rows = run_command([file, "reference"]).lines()[6..]
  expect rows.size == 5
  for row in rows {
    at = left.find_max_by(found => (found.t.units, -found.year)) else panic("too few were scored")
    next = left.remove(at)
    expect row.words().list()[1..].join(" ")
      == "{next.year} {next.overlap} {next.r} {next.t} {next.rank_t}"
  }
}

test "an undated timber exits with 1, and says why" {
  (file, why) = each(
    ("stranger", "the evidence is weak"),
    ("peg", "there's too little to compare"),
    ("miscounted", "a ring may have been missed or counted twice"),
  )
  ran = run_command([file, "reference"])
  expect ran.exit_code == 1 and ran.lines()[0] == "Undated: {why}."
}

test "a year that the old module disputes isn't given" {
  Legacy.date.answer_next(OldDate { year: 1451, t: 9.0 })
  ran = run_command(["beam", "reference"])
  expect ran.exit_code == 1 and ran.lines()[0] == "Undated: the old module disagrees."
}

test "a file that's missing or of the wrong kind exits with 2" {
  (timber, reference, message) = each(
    ("beam", "lost", `"lost": no such file or folder`),
    ("latin1", "reference", `"latin1": it isn't UTF-8 text`),
    ("reference", "beam", "reference: line 1: expected one width, of 0 or more"),
    (
      "sheet",
      "reference",
      "sheet: line 2: expected a width, or a comment with a space after its #",
    ),
    ("beam", "peg", "peg: line 1: expected a year and then a width, of 0 or more"),
  )
  expect run_command([timber, reference]) == refused(message)
}

test "a bad series from the old detrending exits with 4" {
  Legacy.detrend.answer_next(List.filled(96, 1000))
  expect run_command(["beam", "reference"])
    == refused("beam: the old detrending gave 96 indices for 100 rings", exit_code: 4)
}

const sample_beam_text: Str = embed "../samples/beam.txt"
const sample_reference_text: Str = embed "../samples/reference.txt"
const sample_beam = lines_of(sample_beam_text)
const sample_reference = lines_of(sample_reference_text)

fn lines_of(text: Str) -> List<Text> { text.lines().map(line => "{line}") }

// The sample reference has a heading, and then starts in 1370.
fn sample_reference_until(last_year: Int) -> List<Text> { sample_reference[..2 + last_year - 1370] }

// Writes beam.txt and reference.txt with these lines, and returns their names.
fn write_samples(beam: [Text] = sample_beam, reference: [Text] = sample_reference) -> List<Text> {
  write_files([("beam.txt", "{beam.join("\n")}\n"), ("reference.txt", "{reference.join("\n")}\n")])
}

test "the sample beam is refused if one of its cells is empty" {
  var beam = sample_beam
  beam[79] = ""
  expect run_command(write_samples(beam)) == refused(
    "beam.txt: line 80: a blank line among the widths may be a lost ring. "
      + "Write 0 for an absent ring, or # to group rings"
  )
}

test "blank lines around the widths or in the reference, an inner 0 and # lines are accepted" {
  var beam = sample_beam, reference = sample_reference_until(1487)
  beam[30] = "0"
  beam = ["", beam[0], " "] + beam[1..70] + ["#", "# sapwood"] + beam[70..] + ["", "# end", ""]
  reference.insert(81, "")
  reference.insert(31, "")
  expected = """
    Dated: the outermost measured ring grew in 1487.
    The old module agrees.

    Timber: 84 rings. Reference: 1370 to 1487.

           year  overlap     r     t  rank t
    best   1487       84  0.71  9.18   11.34
    rival  1435       66  0.33  2.87    1.92
    rival  1453       84  0.23  2.19    1.70
    rival  1473       84  0.23  2.18    0.41
    rival  1429       60  0.23  1.85    1.35
    """
  expect run_command(write_samples(beam, reference)) == dated(expected)
}

fn beam_in_hundredths() -> List<Text> {
  sample_beam[..1] + sample_beam[1..].map(width => "{width.replace(".", "").trim_prefix("0")}")
}

test "the sample beam is refused if it ends with padding or Tucson's end mark" {
  (beam, number) =
    each((sample_beam + ["0", "0.00 # padding", "# end"], 87), (beam_in_hundredths() + ["999"], 86))
  expect run_command(write_samples(beam)) == refused(
    "beam.txt: line {number}: the last width can't be 0 or 999. "
      + "Remove the padding or the end mark, or write 999.0 for a ring that really is so wide"
  )
}

test "a last width of 999.0 is a ring" {
  expected = """
    Dated: the outermost measured ring grew in 1488.
    The old module agrees.

    Timber: 85 rings. Reference: 1370 to 1529.

           year  overlap     r     t  rank t
    best   1488       85  0.58  6.55   10.64
    rival  1459       85  0.31  3.01    1.42
    rival  1444       75  0.31  2.83    2.02
    rival  1421       52  0.35  2.64    1.61
    rival  1450       81  0.24  2.23    2.06
    """
  expect run_command(write_samples(beam_in_hundredths() + ["999.0"])) == dated(expected)
}

test "a date that may hide a miscount past the reference's end says so" {
  var beam = sample_beam
  beam.remove(74)
  ran = run_command(write_samples(beam, sample_reference_until(1465)))
  expect ran.exit_code == 0
  expect ran.lines()[..4] == [
    "Dated: the outermost measured ring grew in 1486.",
    "The old module agrees.",
    "Unchecked for a miscount: 21 rings past the reference's end.",
    "",
  ]
}

test "the sample beam keeps its date and scores when 22 rings lie past the reference's end" {
  expected = """
    Dated: the outermost measured ring grew in 1487.
    The old module agrees.
    Unchecked for a miscount: 22 rings past the reference's end.

    Timber: 84 rings. Reference: 1370 to 1465.

           year  overlap     r      t  rank t
    best   1487       62  0.89  15.59   12.07
    rival  1435       66  0.26   2.21    1.18
    rival  1440       71  0.24   2.10    2.07
    rival  1449       80  0.21   1.98    1.43
    rival  1467       82  0.20   1.87    1.48
    """
  expect run_command(write_samples(reference: sample_reference_until(1465))) == dated(expected)
}

test "a single ring past the reference's end is reported too" {
  expected = """
    Dated: the outermost measured ring grew in 1487.
    The old module agrees.
    Unchecked for a miscount: 1 ring past the reference's end.

    Timber: 84 rings. Reference: 1370 to 1486.

           year  overlap     r      t  rank t
    best   1487       83  0.85  15.04   14.85
    rival  1435       66  0.26   2.21    1.20
    rival  1440       71  0.24   2.10    2.11
    rival  1449       80  0.21   1.98    1.42
    rival  1506       64  0.22   1.82    1.35
    """
  expect run_command(write_samples(reference: sample_reference_until(1486))) == dated(expected)
}

test "an undated beam's report says nothing of rings past the reference's end" {
  var beam = sample_beam
  beam.remove(56)
  expected = """
    Undated: the evidence is weak.
    The best match has t = 4.05 and rank t = 4.35. A date needs 6.00 and 5.00.

    Timber: 83 rings. Reference: 1370 to 1480.

           year  overlap     r     t  rank t
    best   1486       77  0.42  4.05    4.35
    rival  1487       76  0.39  3.64    4.44
    rival  1453       83  0.27  2.57    2.74
    rival  1447       78  0.25  2.33    2.27
    rival  1448       79  0.23  2.13    1.93
    """
  expect run_command(write_samples(beam, sample_reference_until(1480))) == undated(expected)
}

test "the order in which the timbers are named never changes the report" {
  // The lengths of beam, twin and stranger tie, and so do the scores of part and its copy.
  Fs.files["part"] = timber_file(timber_widths(1, 1440, 70))
  Fs.files["part's copy"] = doubled_file(timber_widths(1, 1440, 70))
  var left: List<Text> = ["beam", "part", "part's copy", "stranger", "twin"]
  var shuffled = List<Text>()
  expected = run_command(left + ["reference"])
  while not left.is_empty() { shuffled.push(left.remove(each(0..left.size))) }
  expect run_command(shuffled + ["reference"]) == expected
}

test "a tie goes to the first name in byte order, and names are printed as they were given" {
  // The byte 0x80 isn't UTF-8, and the text that stands for it sorts after é.
  (first, second) = each<(Text, Text)>(
    ("Zed", "axe"),
    ("10", "9"),
    ("./b", "a"),
    ("a", "a b"),
    (system.decode_file_name([0x80]), "é"),
  )
  Fs.files[first.trim_prefix("./")] = Fs.files["beam"]
  Fs.files[second] = Fs.files["twin"]
  ran = run_command([second, first, "reference"])
  expect ran.exit_code == 0
    and ran.lines().last_items(2) == [
      "{first}: rings 1 to 100. Dated 1450.",
      "{second}: rings 1 to 100, joined at t = 999.00. Dated 1450.",
    ]
}

test "one undated timber among others exits with 1" {
  ran = run_command(["peg", "beam", "reference"])
  expect ran.exit_code == 1
    and ran.stdout.contains("\nbeam: rings 1 to 100. Dated 1450.\n\nGroup 2\n")
  expect ran.stdout.ends_with("\npeg: rings 1 to 1. Undated: there's too little to compare.\n")
}

test "a bad file among several, or a name that's given twice, exits with 2" {
  (arguments, message) = each<(List<Text>, Text)>(
    (["beam", "lost", "reference"], `"lost": no such file or folder`),
    (["beam", "stranger", "lost"], `"lost": no such file or folder`),
    (["sheet", "latin1", "reference"], `"latin1": it isn't UTF-8 text`),
    (["latin1", "sheet", "reference"], `"latin1": it isn't UTF-8 text`),
    (["beam", "reference", "reference"], "reference: line 1: expected one width, of 0 or more"),
    (["beam", "beam", "reference"], "beam: this timber is named twice"),
    (["peg", "beam", "peg", "reference"], "peg: this timber is named twice"),
  )
  expect run_command(arguments) == refused(message)
}

test "a bad series for a group's mean exits with 4" {
  beam = Legacy.detrend(timber_widths(1, 1450, 100))
  reference = Legacy.detrend(reference_widths(1))
  for indices in [beam, beam, reference, beam[..96].list()] { Legacy.detrend.answer_next(indices) }
  expect run_command(["twin", "beam", "reference"]) == refused(
    "the mean of beam's group: the old detrending gave 96 indices for 100 rings",
    exit_code: 4,
  )
}

// Writes an example's files, and returns their names.
fn write_files(files: [examples.File]) -> List<Text> {
  for (name, contents) in files { Fs.files[name] = copy contents.bytes }
  files.map(((name, _)) => name)
}

test "the barn's three timbers are dated together" {
  expected = """
    Group 1
    Dated: the outermost measured ring grew in 1487.
    The old module agrees.

    Timber: 107 rings. Reference: 1340 to 1520.

           year  overlap     r     t  rank t
    best   1487      107  0.56  7.10    5.81
    rival  1448      107  0.30  3.32    2.67
    rival  1394       55  0.37  2.94    2.33
    rival  1524      103  0.26  2.70    2.43
    rival  1468      107  0.24  2.60    2.00

    post.txt: rings 11 to 90. Dated 1470.
    brace.txt: rings 1 to 72, joined at t = 9.80. Dated 1452.
    tie.txt: rings 28 to 107, joined at t = 9.01. Dated 1487.
    """
  expect run_command(write_files(examples.barn())) == dated(expected)
}

test "a reused timber has its own group, and a member that fits another year better is undated" {
  expected = """
    Group 1
    Undated: the evidence is weak.
    The best match has t = 4.35 and rank t = 3.08. A date needs 6.00 and 5.00.

    Timber: 110 rings. Reference: 1340 to 1520.

           year  overlap     r     t  rank t
    best   1574       56  0.51  4.35    3.08
    rival  1530      100  0.25  2.57    2.18
    rival  1409       70  0.29  2.56    3.01
    rival  1433       94  0.25  2.51    3.15
    rival  1488      110  0.22  2.39    2.25

    reused.txt: rings 1 to 110. Undated: the evidence is weak.

    Group 2
    Dated: the outermost measured ring grew in 1490.
    The old module agrees.

    Timber: 100 rings. Reference: 1340 to 1520.

           year  overlap     r     t  rank t
    best   1490      100  0.52  6.11    5.10
    rival  1419       80  0.40  3.92    3.62
    rival  1415       76  0.36  3.41    3.21
    rival  1494      100  0.30  3.11    2.15
    rival  1561       59  0.37  3.08    2.88

    sill.txt: rings 1 to 100. Dated 1490.
    joist.txt: rings 16 to 100, joined at t = 10.43. Dated 1490.
    stud.txt: rings 17 to 76, joined at t = 6.99. Undated: the group gives 1466, but its own best match is 1391.
    """
  expect run_command(write_files(examples.with_reused_timber())) == undated(expected)
}

test "if a group's mean is undated, each member gets its own answer" {
  expected = """
    Group 1
    Undated: the evidence is weak.
    The best match has t = 5.73 and rank t = 5.84. A date needs 6.00 and 5.00.

    Timber: 105 rings. Reference: 1340 to 1520.

           year  overlap     r     t  rank t
    best   1495      105  0.49  5.73    5.84
    rival  1511      105  0.25  2.64    2.33
    rival  1543       82  0.26  2.46    1.69
    rival  1538       87  0.25  2.44    1.95
    rival  1563       62  0.29  2.36    2.40

    a.txt: rings 1 to 90. Undated: the evidence is weak.
    b.txt: rings 36 to 105, joined at t = 7.42. Dated 1495.
    """
  expect run_command(write_files(examples.with_weak_mean())) == undated(expected)
}

test "the mean and each member count their own rings past the reference's end" {
  expected = """
    Group 1
    Dated: the outermost measured ring grew in 1492.
    The old module agrees.
    Unchecked for a miscount: 12 rings past the reference's end.

    Timber: 105 rings. Reference: 1340 to 1480.

           year  overlap     r     t  rank t
    best   1492       93  0.62  7.62    7.42
    rival  1513       72  0.37  3.41    3.53
    rival  1527       58  0.39  3.25    2.60
    rival  1429       90  0.31  3.16    2.78
    rival  1403       64  0.34  2.86    2.53

    north.txt: rings 1 to 105. Dated 1492. Unchecked for a miscount: 12 rings past the reference's end.
    east.txt: rings 9 to 93, joined at t = 9.85. Dated 1480.
    south.txt: rings 5 to 94, joined at t = 7.89. Dated 1481. Unchecked for a miscount: 1 ring past the reference's end.
    """
  expect run_command(write_files(examples.past_the_reference())) == dated(expected)
}

test "a miscounted timber is kept out of a group, whose block says so" {
  expected = """
    Group 1
    Dated: the outermost measured ring grew in 1500.
    The old module agrees.

    Timber: 110 rings. Reference: 1340 to 1520.

           year  overlap     r      t  rank t
    best   1500      110  0.71  10.64   11.32
    rival  1545       85  0.31   3.02    3.07
    rival  1421       82  0.30   2.86    2.40
    rival  1551       79  0.30   2.82    2.52
    rival  1573       57  0.35   2.77    2.83

    plate.txt: rings 1 to 110. Dated 1500.
    rafter.txt: rings 21 to 110, joined at t = 15.03. Dated 1500.
    collar.txt is kept out: it or the group may be miscounted.

    Group 2
    Undated: the evidence is weak.
    The best match has t = 4.67 and rank t = 5.45. A date needs 6.00 and 5.00.

    Timber: 95 rings. Reference: 1340 to 1520.

           year  overlap     r     t  rank t
    best   1499       95  0.43  4.67    5.45
    rival  1471       95  0.35  3.70    3.70
    rival  1539       76  0.38  3.60    3.65
    rival  1423       84  0.34  3.32    3.24
    rival  1536       79  0.30  2.83    2.48

    collar.txt: rings 1 to 95. Undated: the evidence is weak.
    """
  expect run_command(write_files(examples.with_one_kept_out())) == undated(expected)
}

test "a member of a dated group is undated if its own match shows a miscount" {
  expected = """
    Group 1
    Dated: the outermost measured ring grew in 1500.
    The old module agrees.

    Timber: 110 rings. Reference: 1340 to 1520.

           year  overlap     r      t  rank t
    best   1500      110  0.69  10.10    9.62
    rival  1569       61  0.38   3.21    2.93
    rival  1519      110  0.27   2.94    3.16
    rival  1559       71  0.32   2.81    2.94
    rival  1526      104  0.25   2.67    2.53

    door.txt: rings 1 to 110. Dated 1500.
    lintel.txt: rings 21 to 110, joined at t = 8.60. Dated 1500.
    purlin.txt: rings 6 to 99, joined at t = 7.83. Undated: a ring may have been missed or counted twice.
    """
  expect run_command(write_files(examples.with_miscounted_member())) == undated(expected)
}

test "the barn is refused if its post ends with Tucson's end mark" {
  names = write_files(examples.barn())
  Fs.files["post.txt"].extend("999\n")
  ran = run_command(names)
  expect ran.exit_code == 2 and ran.stdout.is_empty()
  expect ran.stderr[0].starts_with("ringdate: post.txt: line 81: the last width can't be 0 or 999.")
}

test "the barn is refused if its brace is named twice" {
  _ = write_files(examples.barn())
  expect run_command(["tie.txt", "brace.txt", "post.txt", "brace.txt", "oak.txt"])
    == refused("brace.txt: this timber is named twice")
}

test "a range of one year can give a date, with no rivals" {
  expected = """
    Dated: the outermost measured ring grew in 1487.
    The old module agrees.

    Timber: 84 rings. Reference: 1370 to 1529. Range: 1487 to 1487.

          year  overlap     r      t  rank t
    best  1487       84  0.84  14.31   14.33
    """
  expect run_command(["--from", "1487", "--to", "1487"] + write_samples()) == dated(expected)
}

test "the sample beam is undated by a range that ends a year too soon" {
  expected = """
    Undated: the evidence is weak.
    The best match has t = 2.21 and rank t = 1.23. A date needs 6.00 and 5.00.

    Timber: 84 rings. Reference: 1370 to 1529. Range: up to 1486.

           year  overlap     r     t  rank t
    best   1435       66  0.26  2.21    1.23
    rival  1440       71  0.24  2.10    2.08
    rival  1449       80  0.21  1.98    1.43
    rival  1448       79  0.20  1.79    1.61
    rival  1467       84  0.19  1.76    1.36
    """
  expect run_command(["--to", "1486"] + write_samples()) == undated(expected)
}

test "there's too little to compare if no year in the range can be scored" {
  expected = """
    Undated: there's too little to compare.
    A date needs an overlap of 50 rings, over which both detrended series vary.

    Timber: 84 rings. Reference: 1370 to 1529. Range: 1600 to 1700.
    """
  expect run_command(["--from", "1600", "--to", "1700"] + write_samples()) == undated(expected)
}

test "a range that leaves out no year only adds itself to each line with the reference's years" {
  (options, words) = each<(List<Text>, Text)>(
    (["--from", "-2147483648", "--to", "2147483647"], "-2147483648 to 2147483647"),
    (["--from", "+0800"], "800 onward"),
    (["--from=-5"], "-5 onward"),
    (["--to", "9000"], "up to 9000"),
  )
  timbers = each<List<Text>>(["beam"], ["peg"], ["beam", "miscounted", "peg", "stranger"])
  ran = run_command(timbers + ["reference"])
  expect run_command(timbers + ["reference"] + options) == CommandResult {
    ..ran,
    stdout: ran.stdout.replace("1200 to 1599.", "1200 to 1599. Range: {words}."),
  }
}

test "a year that isn't a whole number of 32 bits exits with 2, and its option is named" {
  option = each("--from", "--to")
  year = each(
    "1450.0",
    "1e3",
    "AD1450",
    "",
    " 1450",
    "2147483648",
    "-2147483649",
    "99999999999999999999",
  )
  ran = run_command([option, year, "beam", "reference"])
  expect ran.exit_code == 2 and ran.stdout.is_empty()
  expect ran.stderr[0].starts_with("ringdate: {option}")
}

test "a reversed range exits with 2, and both options are named" {
  (from, to) = each(("1500", "1450"), ("1451", "1450"), ("-1", "-2"))
  files = each<List<Text>>(write_samples(), ["lost", "reference"])
  expect run_command(["--from", from, "--to", to] + files)
    == refused("--from is later than --to (see --help)")
}

test "a range gives the date that a chance match centuries away had withheld" {
  names = write_files(examples.beam_with_chance_rival())
  expect run_command(names).stdout.starts_with("Undated: 1500 and 1199 are nearly tied.")

  expected = """
    Dated: the outermost measured ring grew in 1500.
    The old module agrees.

    Timber: 80 rings. Reference: 1000 to 1560. Range: 1400 to 1550.

           year  overlap     r     t  rank t
    best   1500       80  0.57  6.17    5.36
    rival  1483       80  0.38  3.73    3.89
    rival  1506       80  0.35  3.39    3.11
    rival  1403       80  0.32  3.01    3.20
    rival  1532       80  0.30  2.83    3.49
    """
  expect run_command(["--from", "1400", "--to", "1550"] + names) == dated(expected)
}

test "a rival in the range's first year is still nearly tied" {
  names = write_files(examples.beam_with_chance_rival())
  expected = """
    Undated: 1500 and 1199 are nearly tied.
    They have t = 6.17 and 5.04. A date needs every rival under 75% of the best.

    Timber: 80 rings. Reference: 1000 to 1560. Range: 1199 onward.

           year  overlap     r     t  rank t
    best   1500       80  0.57  6.17    5.36
    rival  1199       80  0.49  5.04    4.04
    rival  1238       80  0.41  4.08    3.52
    rival  1232       80  0.40  3.88    3.52
    rival  1277       80  0.39  3.81    2.77
    """
  expect run_command(["--from", "1199"] + names) == undated(expected)
}

test "a range may start in a negative year, and end past the reference" {
  names = write_files(examples.ancient_pile())
  expected = """
    Dated: the outermost measured ring grew in -12.
    The old module agrees.
    Unchecked for a miscount: 8 rings past the reference's end.

    Timber: 75 rings. Reference: -170 to -20. Range: -60 to 100.

           year  overlap     r      t  rank t
    best    -12       67  0.89  16.34   15.37
    rival   -18       73  0.29   2.56    2.67
    rival    -6       61  0.25   2.01    2.04
    rival   -35       75  0.19   1.68    1.90
    rival   -39       75  0.19   1.67    2.07
    """
  expect run_command(["--from", "-60", "--to", "100"] + names) == dated(expected)
}

test "the barn's brace is undated if its group puts it outside the range" {
  names = write_files(examples.barn())
  expected = """
    Group 1
    Dated: the outermost measured ring grew in 1487.
    The old module agrees.

    Timber: 107 rings. Reference: 1340 to 1520. Range: 1460 to 1500.

           year  overlap     r     t  rank t
    best   1487      107  0.56  7.10    5.81
    rival  1468      107  0.24  2.60    2.00
    rival  1483      107  0.20  2.16    1.33
    rival  1460      107  0.19  1.99    2.02
    rival  1491      107  0.18  1.93    2.25

    post.txt: rings 11 to 90. Dated 1470.
    brace.txt: rings 1 to 72, joined at t = 9.80. Undated: the group gives 1452, which is outside the range.
    tie.txt: rings 28 to 107, joined at t = 9.01. Dated 1487.
    """
  expect run_command(["--from", "1460", "--to", "1500"] + names) == undated(expected)
}

test "a group forms and is dated as it is with no range, though its first timber ends outside it" {
  names = write_files(examples.barn())
  ran = run_command(["--from", "1487", "--to", "1487"] + names)
  expect ran.exit_code == 1
  expect ran.lines().last_items(3) == [
    "post.txt: rings 11 to 90. Undated: the group gives 1470, which is outside the range.",
    "brace.txt: rings 1 to 72, joined at t = 9.80. Undated: the group gives 1452, which is outside the range.",
    "tie.txt: rings 28 to 107, joined at t = 9.01. Dated 1487.",
  ]
}

test "the sample beam is undated if a second core follows it" {
  beam = sample_beam + ["# second core"] + sample_beam.last_items(30)
  expected = """
    Undated: the outer rings don't fit.
    The best match is 1517, but the last 40 rings compared don't follow the reference there.

    Timber: 114 rings. Reference: 1370 to 1529.

           year  overlap     r     t  rank t
    best   1517      114  0.54  6.80    6.97
    rival  1487      114  0.28  3.19    2.53
    rival  1564       79  0.24  2.17    2.17
    rival  1424       55  0.27  2.05    1.94
    rival  1540      103  0.19  2.02    1.81
    """
  expect run_command(write_samples(beam)) == undated(expected)
}

test "a member of a dated group is undated if its outer rings don't fit" {
  expected = """
    Group 1
    Dated: the outermost measured ring grew in 1500.
    The old module agrees.

    Timber: 120 rings. Reference: 1360 to 1520.

           year  overlap     r     t  rank t
    best   1500      120  0.55  7.18    6.91
    rival  1503      120  0.35  4.09    4.15
    rival  1437       78  0.34  3.16    3.40
    rival  1535      105  0.29  3.13    2.83
    rival  1411       52  0.39  3.01    2.70

    plate.txt: rings 1 to 120. Dated 1500.
    post.txt: rings 11 to 110, joined at t = 11.31. Dated 1490.
    stud.txt: rings 1 to 90, joined at t = 6.81. Undated: the outer rings don't fit.
    """
  expect run_command(write_files(examples.with_ill_fitting_member())) == undated(expected)
}

test "a beam whose outer rings only just fit keeps its date" {
  expected = """
    Dated: the outermost measured ring grew in 1500.
    The old module agrees.

    Timber: 150 rings. Reference: 1330 to 1520.

           year  overlap     r     t  rank t
    best   1500      150  0.51  7.22    7.29
    rival  1570      100  0.28  2.92    2.65
    rival  1479      150  0.21  2.70    1.70
    rival  1466      137  0.22  2.68    2.64
    rival  1592       78  0.25  2.32    2.65
    """
  expect run_command(write_files(examples.barely_fitting_beam())) == dated(expected)
}

fn zeros_in(first_year: Int, last_year: Int) -> List<Text> {
  List.filled_by(last_year - first_year + 1, at => "{first_year + at} 0")
}

test "the sample beam's outer rings are refused if zeros pad the start of both files" {
  beam = List<Text>.filled(200, "0") + sample_beam.last_items(each(60, 22))
  expect run_command(write_samples(beam, zeros_in(1170, 1369) + sample_reference))
    == refused("beam.txt: line 1: the first width can't be 0. Remove the padding")
}

test "a reference that's padded at both ends is refused for its first width" {
  reference = sample_reference[..1] + ["", "1369 0.00 # empty"] + sample_reference[1..] + ["1530 0"]
  expect run_command(write_samples(reference: reference))
    == refused("reference.txt: line 3: the first width can't be 0. Remove the padding")
}

test "a reference is refused if zeros pad its end, where they would hide the Unchecked warning" {
  var beam = sample_beam
  beam.remove(74)
  expect run_command(
    write_samples(beam, sample_reference_until(1465) + zeros_in(1466, 1529) + ["# end"])
  ) == refused("reference.txt: line 161: the last width can't be 0. Remove the padding")
}

test "a joist that's too weak alone is refused along with a copy, however that's written" {
  files = examples.weak_joist()
  alone = run_command(write_files(files))
  expect alone.stdout.starts_with("Undated: the evidence is weak.") and alone.stderr.is_empty()
  Fs.files["copy.txt"] = "# the joist again\n{files[0].1.replace("\n", "0\n")}".into_bytes()
  expect run_command(["joist.txt", "copy.txt", "oak.txt"])
    == refused("copy.txt and joist.txt: their widths are the same")
}

test "widths are compared as numbers, and one file under two names is its own copy" {
  _ = write_files([("a", "1.5\n0\n2\n"), ("b", "# b\r\n+15e-1\r\n-0.0 # absent\r\n02.")])
  (other, pair) = each(("b", "a and b"), ("./a", "./a and a"))
  expect run_command(["a", other, "reference"]) == refused("{pair}: their widths are the same")
}

test "a copy that's trimmed, rescaled, reordered or changed at all is another timber" {
  other = each("1\n2", "2\n3", "10\n20\n30", "3\n2\n1", "1\n2.0000000001\n3")
  names = write_files([("a", "1\n2\n3"), ("b", other)])
  ran = run_command(names + ["reference"])
  expect ran.exit_code == 1 and ran.stderr.is_empty()
}

test "of several pairs of copies, the first in byte order is named" {
  // Each digit is one timber's only ring, for the names B, a, c and d.
  (rings, pair) = each(
    ("1221", "B and d"),
    ("1212", "B and c"),
    ("2211", "B and a"),
    ("1222", "a and c"),
    ("1233", "c and d"),
  )
  for at, name in ["B", "a", "c", "d"] { Fs.files[name] = [rings[at]] }
  expect run_command(["d", "a", "c", "B", "reference"])
    == refused("{pair}: their widths are the same")
}

test "copies are judged only once every file has been read without fault" {
  Fs.files["copy"] = Fs.files["beam"]
  Fs.files["padded"] = copy "1200 1\n1201 0\n".bytes
  (others, message) = each<(List<Text>, Text)>(
    (["lost", "reference"], `"lost": no such file or folder`),
    (["lost"], `"lost": no such file or folder`),
    (["padded"], "padded: line 2: the last width can't be 0. Remove the padding"),
  )
  expect run_command(["beam", "copy"] + others) == refused(message)
}

test "an option that's given twice exits with 2 and is named, even with the same year" {
  option = each("--from", "--to")
  year = each("abc", "1400", "1450")
  arguments = each<List<Text>>([option, year, option, "1450"] + write_samples(), [
    "{option}={year}",
    "beam",
    "reference",
    "{option}=1450",
  ])
  expect run_command(arguments) == refused("{option} was given twice (see --help)")
}
