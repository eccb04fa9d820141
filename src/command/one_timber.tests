// The report on one timber: its table, the reasons for no date, and rings past the reference's end.
import ../examples
import ../made_up { chronology, reference_widths, timber_widths }
import ../main { dated, run_command, undated }
import ../series { Series }
import ../sliding { slide }
import ./lab { lab_files, sample_beam, sample_reference_until, write_files, write_samples }

with Fs, Disk = lab_files()

test "a dated timber's year is shown beside four rivals" {
  ran = run_command(["beam", "reference"])
  expect ran.exit_code == 0
  lines = ran.lines()
  expect lines[0] == "Dated: the outermost measured ring grew in 1450."
  expect lines[3] == "Timber: 100 rings. Reference: 1200 to 1599."
  expect lines[6].starts_with("best   1450      100")
  expect lines[7..].size == 4 and lines[7..].all(line => line.starts_with("rival"))
}

test "the rows are the five years with the highest t-values, whether or not there's a date" {
  (file, forest) = each(("beam", 1), ("stranger", 2))
  var left =
    slide(Series.detrend(timber_widths(forest, 1450, 100)), chronology(reference_widths(1)))
  rows = run_command([file, "reference"]).lines()[6..]
  expect rows.size == 5
  for row in rows {
    at = left.find_max_by(found => (found.t.units, -found.year)) else panic("too few were scored")
    next = left.remove(at)
    expect row.words().list()[1..].join(" ")
      == "{next.year} {next.overlap} {next.r} {next.t} {next.rank_t}"
  }
}

test "an undated timber exits with 1, and says why" {
  (file, why) = each(
    ("stranger", "the evidence is weak"),
    ("peg", "there's too little to compare"),
    ("miscounted", "a ring may have been missed or counted twice"),
  )
  ran = run_command([file, "reference"])
  expect ran.exit_code == 1 and ran.lines()[0] == "Undated: {why}."
}

test "a miscounted plate's report names the year that its outer rings fit" {
  expected = """
    Undated: a ring may have been missed or counted twice.
    The best match is 1499, but the last 35 rings compared fit 1500 better.

    Timber: 139 rings. Reference: 1330 to 1520.

           year  overlap     r     t  rank t
    best   1499      139  0.51  6.97    7.10
    rival  1500      139  0.35  4.50    4.25
    rival  1537      122  0.21  2.38    2.26
    rival  1409       80  0.25  2.37    2.38
    rival  1573       86  0.25  2.37    2.07
    """
  expect run_command(write_files(examples.miscounted_plate())) == undated(expected)
}

test "the sample beam is undated if a second core follows it" {
  beam = sample_beam + ["# second core"] + sample_beam.last_items(30)
  expected = """
    Undated: the outer rings don't fit.
    The best match is 1517, but the last 40 rings compared don't follow the reference there.

    Timber: 114 rings. Reference: 1370 to 1529.

           year  overlap     r     t  rank t
    best   1517      114  0.54  6.80    6.97
    rival  1487      114  0.28  3.19    2.53
    rival  1564       79  0.24  2.17    2.17
    rival  1424       55  0.27  2.05    1.94
    rival  1540      103  0.19  2.02    1.81
    """
  expect run_command(write_samples(beam)) == undated(expected)
}

test "a beam whose outer rings only just fit keeps its date" {
  expected = """
    Dated: the outermost measured ring grew in 1500.
    The old module agrees.

    Timber: 150 rings. Reference: 1330 to 1520.

           year  overlap     r     t  rank t
    best   1500      150  0.51  7.22    7.29
    rival  1570      100  0.28  2.92    2.65
    rival  1479      150  0.21  2.70    1.70
    rival  1466      137  0.22  2.68    2.64
    rival  1592       78  0.25  2.32    2.65
    """
  expect run_command(write_files(examples.barely_fitting_beam())) == dated(expected)
}

test "the sample beam keeps its date and scores when 22 rings lie past the reference's end" {
  expected = """
    Dated: the outermost measured ring grew in 1487.
    The old module agrees.
    Unchecked for a miscount: 22 rings past the reference's end.

    Timber: 84 rings. Reference: 1370 to 1465.

           year  overlap     r      t  rank t
    best   1487       62  0.89  15.59   12.07
    rival  1435       66  0.26   2.21    1.18
    rival  1440       71  0.24   2.10    2.07
    rival  1449       80  0.21   1.98    1.43
    rival  1467       82  0.20   1.87    1.48
    """
  expect run_command(write_samples(reference: sample_reference_until(1465))) == dated(expected)
}

test "a single ring past the reference's end is reported too" {
  expected = """
    Dated: the outermost measured ring grew in 1487.
    The old module agrees.
    Unchecked for a miscount: 1 ring past the reference's end.

    Timber: 84 rings. Reference: 1370 to 1486.

           year  overlap     r      t  rank t
    best   1487       83  0.85  15.04   14.85
    rival  1435       66  0.26   2.21    1.20
    rival  1440       71  0.24   2.10    2.11
    rival  1449       80  0.21   1.98    1.42
    rival  1506       64  0.22   1.82    1.35
    """
  expect run_command(write_samples(reference: sample_reference_until(1486))) == dated(expected)
}

test "a date that may hide a miscount past the reference's end says so" {
  var beam = sample_beam
  beam.remove(74)
  ran = run_command(write_samples(beam, sample_reference_until(1465)))
  expect ran.exit_code == 0
  expect ran.lines()[..4] == [
    "Dated: the outermost measured ring grew in 1486.",
    "The old module agrees.",
    "Unchecked for a miscount: 21 rings past the reference's end.",
    "",
  ]
}

test "an undated beam's report says nothing of rings past the reference's end" {
  var beam = sample_beam
  beam.remove(56)
  expected = """
    Undated: the evidence is weak.
    The best match has t = 4.05 and rank t = 4.35. A date needs 6.00 and 5.00.

    Timber: 83 rings. Reference: 1370 to 1480.

           year  overlap     r     t  rank t
    best   1486       77  0.42  4.05    4.35
    rival  1487       76  0.39  3.64    4.44
    rival  1453       83  0.27  2.57    2.74
    rival  1447       78  0.25  2.33    2.27
    rival  1448       79  0.23  2.13    1.93
    """
  expect run_command(write_samples(beam, sample_reference_until(1480))) == undated(expected)
}
