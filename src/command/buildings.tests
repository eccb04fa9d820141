// Several timbers that are dated together: their groups, their own answers, and their order.
import system
import ../examples
import ../input { parse_timber }
import ../made_up { timber_widths }
import ../main { dated, run_command, undated }
import ./lab { doubled_file, lab_files, sample_beam, timber_file, write_files, write_samples }

with Fs, Disk = lab_files()

test "the barn's three timbers are dated together" {
  expected = """
    Group 1
    Dated: the outermost measured ring grew in 1487.
    The old module agrees.

    Timber: 107 rings. Reference: 1340 to 1520.

           year  overlap     r     t  rank t
    best   1487      107  0.56  7.10    5.81
    rival  1448      107  0.30  3.32    2.67
    rival  1394       55  0.37  2.94    2.33
    rival  1524      103  0.26  2.70    2.43
    rival  1468      107  0.24  2.60    2.00

    post.txt: rings 11 to 90. Dated 1470.
    brace.txt: rings 1 to 72, joined at t = 9.80. Dated 1452.
    tie.txt: rings 28 to 107, joined at t = 9.01. Dated 1487.
    """
  expect run_command(write_files(examples.barn())) == dated(expected)
}

test "the mean and each member count their own rings past the reference's end" {
  expected = """
    Group 1
    Dated: the outermost measured ring grew in 1492.
    The old module agrees.
    Unchecked for a miscount: 12 rings past the reference's end.

    Timber: 105 rings. Reference: 1340 to 1480.

           year  overlap     r     t  rank t
    best   1492       93  0.62  7.62    7.42
    rival  1513       72  0.37  3.41    3.53
    rival  1527       58  0.39  3.25    2.60
    rival  1429       90  0.31  3.16    2.78
    rival  1403       64  0.34  2.86    2.53

    north.txt: rings 1 to 105. Dated 1492. Unchecked for a miscount: 12 rings past the reference's end.
    east.txt: rings 9 to 93, joined at t = 9.85. Dated 1480.
    south.txt: rings 5 to 94, joined at t = 7.89. Dated 1481. Unchecked for a miscount: 1 ring past the reference's end.
    """
  expect run_command(write_files(examples.past_the_reference())) == dated(expected)
}

test "one undated timber among others exits with 1" {
  ran = run_command(["peg", "beam", "reference"])
  expect ran.exit_code == 1
    and ran.stdout.contains("\nbeam: rings 1 to 100. Dated 1450.\n\nGroup 2\n")
  expect ran.stdout.ends_with("\npeg: rings 1 to 1. Undated: there's too little to compare.\n")
}

test "a reused timber has its own group, and a member that fits another year better is undated" {
  expected = """
    Group 1
    Undated: the evidence is weak.
    The best match has t = 4.35 and rank t = 3.08. A date needs 6.00 and 5.00.

    Timber: 110 rings. Reference: 1340 to 1520.

           year  overlap     r     t  rank t
    best   1574       56  0.51  4.35    3.08
    rival  1530      100  0.25  2.57    2.18
    rival  1409       70  0.29  2.56    3.01
    rival  1433       94  0.25  2.51    3.15
    rival  1488      110  0.22  2.39    2.25

    reused.txt: rings 1 to 110. Undated: the evidence is weak.

    Group 2
    Dated: the outermost measured ring grew in 1490.
    The old module agrees.

    Timber: 100 rings. Reference: 1340 to 1520.

           year  overlap     r     t  rank t
    best   1490      100  0.52  6.11    5.10
    rival  1419       80  0.40  3.92    3.62
    rival  1415       76  0.36  3.41    3.21
    rival  1494      100  0.30  3.11    2.15
    rival  1561       59  0.37  3.08    2.88

    sill.txt: rings 1 to 100. Dated 1490.
    joist.txt: rings 16 to 100, joined at t = 10.43. Dated 1490.
    stud.txt: rings 17 to 76, joined at t = 6.99. Undated: the group gives 1466, but its own best match is 1391.
    """
  expect run_command(write_files(examples.with_reused_timber())) == undated(expected)
}

test "a miscounted timber is kept out of a group, whose block says so" {
  expected = """
    Group 1
    Dated: the outermost measured ring grew in 1500.
    The old module agrees.

    Timber: 110 rings. Reference: 1340 to 1520.

           year  overlap     r      t  rank t
    best   1500      110  0.71  10.64   11.32
    rival  1545       85  0.31   3.02    3.07
    rival  1421       82  0.30   2.86    2.40
    rival  1551       79  0.30   2.82    2.52
    rival  1573       57  0.35   2.77    2.83

    plate.txt: rings 1 to 110. Dated 1500.
    rafter.txt: rings 21 to 110, joined at t = 15.03. Dated 1500.
    collar.txt is kept out: it or the group may be miscounted.

    Group 2
    Undated: the evidence is weak.
    The best match has t = 4.67 and rank t = 5.45. A date needs 6.00 and 5.00.

    Timber: 95 rings. Reference: 1340 to 1520.

           year  overlap     r     t  rank t
    best   1499       95  0.43  4.67    5.45
    rival  1471       95  0.35  3.70    3.70
    rival  1539       76  0.38  3.60    3.65
    rival  1423       84  0.34  3.32    3.24
    rival  1536       79  0.30  2.83    2.48

    collar.txt: rings 1 to 95. Undated: the evidence is weak.
    """
  expect run_command(write_files(examples.with_one_kept_out())) == undated(expected)
}

test "if a group's mean is undated, each member gets its own answer" {
  expected = """
    Group 1
    Undated: the evidence is weak.
    The best match has t = 5.73 and rank t = 5.84. A date needs 6.00 and 5.00.

    Timber: 105 rings. Reference: 1340 to 1520.

           year  overlap     r     t  rank t
    best   1495      105  0.49  5.73    5.84
    rival  1511      105  0.25  2.64    2.33
    rival  1543       82  0.26  2.46    1.69
    rival  1538       87  0.25  2.44    1.95
    rival  1563       62  0.29  2.36    2.40

    a.txt: rings 1 to 90. Undated: the evidence is weak.
    b.txt: rings 36 to 105, joined at t = 7.42. Dated 1495.
    """
  expect run_command(write_files(examples.with_weak_mean())) == undated(expected)
}

test "a member of a dated group is undated if its own match shows a miscount" {
  expected = """
    Group 1
    Dated: the outermost measured ring grew in 1500.
    The old module agrees.

    Timber: 110 rings. Reference: 1340 to 1520.

           year  overlap     r      t  rank t
    best   1500      110  0.69  10.10    9.62
    rival  1569       61  0.38   3.21    2.93
    rival  1519      110  0.27   2.94    3.16
    rival  1559       71  0.32   2.81    2.94
    rival  1526      104  0.25   2.67    2.53

    door.txt: rings 1 to 110. Dated 1500.
    lintel.txt: rings 21 to 110, joined at t = 8.60. Dated 1500.
    purlin.txt: rings 6 to 99, joined at t = 7.83. Undated: a ring may have been missed or counted twice.
    """
  expect run_command(write_files(examples.with_miscounted_member())) == undated(expected)
}

test "a member of a dated group is undated if its outer rings don't fit" {
  expected = """
    Group 1
    Dated: the outermost measured ring grew in 1500.
    The old module agrees.

    Timber: 120 rings. Reference: 1360 to 1520.

           year  overlap     r     t  rank t
    best   1500      120  0.55  7.18    6.91
    rival  1503      120  0.35  4.09    4.15
    rival  1437       78  0.34  3.16    3.40
    rival  1535      105  0.29  3.13    2.83
    rival  1411       52  0.39  3.01    2.70

    plate.txt: rings 1 to 120. Dated 1500.
    post.txt: rings 11 to 110, joined at t = 11.31. Dated 1490.
    stud.txt: rings 1 to 90, joined at t = 6.81. Undated: the outer rings don't fit.
    """
  expect run_command(write_files(examples.with_ill_fitting_member())) == undated(expected)
}

test "the order in which the timbers are named never changes the report" {
  // The lengths of beam, twin and stranger tie, and so do the scores of part and its copy.
  Fs.files["part"] = timber_file(timber_widths(1, 1440, 70))
  Fs.files["part's copy"] = doubled_file(timber_widths(1, 1440, 70))
  var left: List<Text> = ["beam", "part", "part's copy", "stranger", "twin"]
  var shuffled = List<Text>()
  expected = run_command(left + ["reference"])
  while not left.is_empty() { shuffled.push(left.remove(each(0..left.size))) }
  expect run_command(shuffled + ["reference"]) == expected
}

test "a tie goes to the first name in byte order, and names are printed as they were given" {
  // The byte 0x80 isn't UTF-8, and the text that stands for it sorts after é.
  (first, second) = each<(Text, Text)>(
    ("Zed", "axe"),
    ("10", "9"),
    ("./b", "a"),
    ("a", "a b"),
    (system.decode_file_name([0x80]), "é"),
  )
  Fs.files[first.trim_prefix("./")] = Fs.files["beam"]
  Fs.files[second] = Fs.files["twin"]
  ran = run_command([second, first, "reference"])
  expect ran.exit_code == 0
    and ran.lines().last_items(2) == [
      "{first}: rings 1 to 100. Dated 1450.",
      "{second}: rings 1 to 100, joined at t = 999.00. Dated 1450.",
    ]
}

test "the sample beam joins its rescaled copy, whose name is first, and 49 of its rings stay apart" {
  widths = parse_timber(sample_beam.join("\n"))
  Fs.files["axe.txt"] = timber_file(widths)
  Fs.files["Zed.txt"] = doubled_file(widths)
  Fs.files["peg.txt"] = timber_file(widths.last_items(49))
  _ = write_samples()
  expected = """
    Group 1
    Dated: the outermost measured ring grew in 1487.
    The old module agrees.

    Timber: 84 rings. Reference: 1370 to 1529.

           year  overlap     r      t  rank t
    best   1487       84  0.84  14.19   14.68
    rival  1510       84  0.30   2.91    2.60
    rival  1449       80  0.24   2.25    1.52
    rival  1435       66  0.25   2.14    1.02
    rival  1443       74  0.23   2.06    1.46

    Zed.txt: rings 1 to 84. Dated 1487.
    axe.txt: rings 1 to 84, joined at t = 999.00. Dated 1487.

    Group 2
    Undated: there's too little to compare.
    A date needs an overlap of 50 rings, over which both detrended series vary.

    Timber: 49 rings. Reference: 1370 to 1529.

    peg.txt: rings 1 to 49. Undated: there's too little to compare.
    """
  expect run_command(["axe.txt", "Zed.txt", "peg.txt", "reference.txt"]) == undated(expected)
}
