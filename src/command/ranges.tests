// --from and --to: for one timber, for a building, and then the options that are refused.
import ../examples
import ../main { CommandResult, dated, refused, run_command, undated }
import ./lab { lab_files, sample_beam, sample_reference, write_files, write_samples }

with Fs, Disk = lab_files()

test "a range of one year can give a date, with no rivals" {
  expected = """
    Dated: the outermost measured ring grew in 1487.
    The old module agrees.

    Timber: 84 rings. Reference: 1370 to 1529. Range: 1487 to 1487.

          year  overlap     r      t  rank t
    best  1487       84  0.84  14.31   14.33
    """
  expect run_command(["--from", "1487", "--to", "1487"] + write_samples()) == dated(expected)
}

test "the sample beam is undated by a range that ends a year too soon" {
  expected = """
    Undated: the evidence is weak.
    The best match has t = 2.21 and rank t = 1.23. A date needs 6.00 and 5.00.

    Timber: 84 rings. Reference: 1370 to 1529. Range: up to 1486.

           year  overlap     r     t  rank t
    best   1435       66  0.26  2.21    1.23
    rival  1440       71  0.24  2.10    2.08
    rival  1449       80  0.21  1.98    1.43
    rival  1448       79  0.20  1.79    1.61
    rival  1467       84  0.19  1.76    1.36
    """
  expect run_command(["--to", "1486"] + write_samples()) == undated(expected)
}

test "there's too little to compare if no year in the range can be scored" {
  expected = """
    Undated: there's too little to compare.
    A date needs an overlap of 50 rings, over which both detrended series vary.

    Timber: 84 rings. Reference: 1370 to 1529. Range: 1600 to 1700.
    """
  expect run_command(["--from", "1600", "--to", "1700"] + write_samples()) == undated(expected)
}

test "a range gives the date that a chance match centuries away had withheld" {
  names = write_files(examples.beam_with_chance_rival())
  expect run_command(names).stdout.starts_with("Undated: 1500 and 1199 are nearly tied.")

  expected = """
    Dated: the outermost measured ring grew in 1500.
    The old module agrees.

    Timber: 80 rings. Reference: 1000 to 1560. Range: 1400 to 1550.

           year  overlap     r     t  rank t
    best   1500       80  0.57  6.17    5.36
    rival  1483       80  0.38  3.73    3.89
    rival  1506       80  0.35  3.39    3.11
    rival  1403       80  0.32  3.01    3.20
    rival  1532       80  0.30  2.83    3.49
    """
  expect run_command(["--from", "1400", "--to", "1550"] + names) == dated(expected)
}

test "a rival in the range's first year is still nearly tied" {
  names = write_files(examples.beam_with_chance_rival())
  expected = """
    Undated: 1500 and 1199 are nearly tied.
    They have t = 6.17 and 5.04. A date needs every rival under 75% of the best.

    Timber: 80 rings. Reference: 1000 to 1560. Range: 1199 onward.

           year  overlap     r     t  rank t
    best   1500       80  0.57  6.17    5.36
    rival  1199       80  0.49  5.04    4.04
    rival  1238       80  0.41  4.08    3.52
    rival  1232       80  0.40  3.88    3.52
    rival  1277       80  0.39  3.81    2.77
    """
  expect run_command(["--from", "1199"] + names) == undated(expected)
}

// The sample reference, and then the sample beam's own first widths from 1530 on.
fn reference_ending_with_beam(rings: Size) -> List<Text> {
  sample_reference + List.filled_by(rings, at => "{1530 + at} {sample_beam[1 + at]}")
}

test "a longer convincing match outside the range withholds a date, and is named" {
  names = write_samples(reference: reference_ending_with_beam(55))
  expected = """
    Undated: a longer match is convincing too.
    1613 scores highest over 55 rings, but 1487 has t = 14.31 over 84.

    Timber: 84 rings. Reference: 1370 to 1584. Range: 1600 onward.

           year  overlap     r      t  rank t
    best   1613       55  0.96  26.14   21.60
    rival  1606       62  0.09   0.74    0.39
    rival  1605       63  0.08   0.65    0.56
    rival  1618       50  0.08   0.60    0.20
    rival  1602       66  0.07   0.56    0.81
    """
  expect run_command(["--from", "1600"] + names) == undated(expected)
}

test "a range doesn't overrule the old module's year, though that's outside it" {
  names = write_samples(reference: reference_ending_with_beam(84))
  expected = """
    Undated: the old module disagrees.
    The best match is 1487, but the old module gives 1613.

    Timber: 84 rings. Reference: 1370 to 1613. Range: 1450 to 1500.

           year  overlap     r      t  rank t
    best   1487       84  0.84  14.31   14.35
    rival  1467       84  0.19   1.76    1.35
    rival  1498       84  0.17   1.63    1.94
    rival  1453       84  0.16   1.52    1.29
    rival  1473       84  0.16   1.47    0.09
    """
  expect run_command(["--from", "1450", "--to", "1500"] + names) == undated(expected)
}

test "a range may start in a negative year, and end past the reference" {
  names = write_files(examples.ancient_pile())
  expected = """
    Dated: the outermost measured ring grew in -12.
    The old module agrees.
    Unchecked for a miscount: 8 rings past the reference's end.

    Timber: 75 rings. Reference: -170 to -20. Range: -60 to 100.

           year  overlap     r      t  rank t
    best    -12       67  0.89  16.34   15.37
    rival   -18       73  0.29   2.56    2.67
    rival    -6       61  0.25   2.01    2.04
    rival   -35       75  0.19   1.68    1.90
    rival   -39       75  0.19   1.67    2.07
    """
  expect run_command(["--from", "-60", "--to", "100"] + names) == dated(expected)
}

test "a range that leaves out no year only adds itself to each line with the reference's years" {
  (options, words) = each<(List<Text>, Text)>(
    (["--from", "-2147483648", "--to", "2147483647"], "-2147483648 to 2147483647"),
    (["--from", "+0800"], "800 onward"),
    (["--from=-5"], "-5 onward"),
    (["--to", "9000"], "up to 9000"),
  )
  timbers = each<List<Text>>(["beam"], ["peg"], ["beam", "miscounted", "peg", "stranger"])
  ran = run_command(timbers + ["reference"])
  expect run_command(timbers + ["reference"] + options) == CommandResult {
    ..ran,
    stdout: ran.stdout.replace("1200 to 1599.", "1200 to 1599. Range: {words}."),
  }
}

test "the barn's brace is undated if its group puts it outside the range" {
  names = write_files(examples.barn())
  expected = """
    Group 1
    Dated: the outermost measured ring grew in 1487.
    The old module agrees.

    Timber: 107 rings. Reference: 1340 to 1520. Range: 1460 to 1500.

           year  overlap     r     t  rank t
    best   1487      107  0.56  7.10    5.81
    rival  1468      107  0.24  2.60    2.00
    rival  1483      107  0.20  2.16    1.33
    rival  1460      107  0.19  1.99    2.02
    rival  1491      107  0.18  1.93    2.25

    post.txt: rings 11 to 90. Dated 1470.
    brace.txt: rings 1 to 72, joined at t = 9.80. Undated: the group gives 1452, which is outside the range.
    tie.txt: rings 28 to 107, joined at t = 9.01. Dated 1487.
    """
  expect run_command(["--from", "1460", "--to", "1500"] + names) == undated(expected)
}

test "a group forms and is dated as it is with no range, though its first timber ends outside it" {
  names = write_files(examples.barn())
  ran = run_command(["--from", "1487", "--to", "1487"] + names)
  expect ran.exit_code == 1
  expect ran.lines().last_items(3) == [
    "post.txt: rings 11 to 90. Undated: the group gives 1470, which is outside the range.",
    "brace.txt: rings 1 to 72, joined at t = 9.80. Undated: the group gives 1452, which is outside the range.",
    "tie.txt: rings 28 to 107, joined at t = 9.01. Dated 1487.",
  ]
}

test "a year that isn't a whole number of 32 bits exits with 2, and its option is named" {
  option = each("--from", "--to")
  year = each(
    "1450.0",
    "1e3",
    "AD1450",
    "",
    " 1450",
    "2147483648",
    "-2147483649",
    "99999999999999999999",
  )
  ran = run_command([option, year, "beam", "reference"])
  expect ran.exit_code == 2 and ran.stdout.is_empty()
  expect ran.stderr[0].starts_with("ringdate: {option}")
}

test "a reversed range exits with 2, and both options are named" {
  (from, to) = each(("1500", "1450"), ("1451", "1450"), ("-1", "-2"))
  files = each<List<Text>>(write_samples(), ["lost", "reference"])
  expect run_command(["--from", from, "--to", to] + files)
    == refused("--from is later than --to (see --help)")
}

test "an option that's given twice exits with 2 and is named, even with the same year" {
  option = each("--from", "--to")
  year = each("abc", "1400", "1450")
  arguments = each<List<Text>>([option, year, option, "1450"] + write_samples(), [
    "{option}={year}",
    "beam",
    "reference",
    "{option}=1450",
  ])
  expect run_command(arguments) == refused("{option} was given twice (see --help)")
}
