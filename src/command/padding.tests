// Padding and end marks, at the start of a file and then at its end.
import ../examples
import ../main { dated, refused, run_command }
import ./lab {
  lab_files, sample_beam, sample_reference, sample_reference_until, write_files, write_samples,
}

with Fs, Disk = lab_files()

fn zeros_in(first_year: Int, last_year: Int) -> List<Text> {
  List.filled_by(last_year - first_year + 1, at => "{first_year + at} 0")
}

fn beam_in_hundredths() -> List<Text> {
  sample_beam[..1] + sample_beam[1..].map(width => "{width.replace(".", "").trim_prefix("0")}")
}

test "the sample beam's outer rings are refused if zeros pad the start of both files" {
  beam = List<Text>.filled(200, "0") + sample_beam.last_items(each(60, 22))
  expect run_command(write_samples(beam, zeros_in(1170, 1369) + sample_reference))
    == refused("beam.txt: line 1: the first width can't be 0. Remove the padding")
}

test "a reference that's padded at both ends is refused for its first width" {
  reference = sample_reference[..1] + ["", "1369 0.00 # empty"] + sample_reference[1..] + ["1530 0"]
  expect run_command(write_samples(reference: reference))
    == refused("reference.txt: line 3: the first width can't be 0. Remove the padding")
}

test "the sample beam is refused if it ends with padding or Tucson's end mark" {
  (beam, number) =
    each((sample_beam + ["0", "0.00 # padding", "# end"], 87), (beam_in_hundredths() + ["999"], 86))
  expect run_command(write_samples(beam)) == refused(
    "beam.txt: line {number}: the last width can't be 0 or 999. "
      + "Remove the padding or the end mark, or write 999.0 for a ring that really is so wide"
  )
}

test "the barn is refused if its post ends with Tucson's end mark" {
  names = write_files(examples.barn())
  Fs.files["post.txt"].extend("999\n")
  ran = run_command(names)
  expect ran.exit_code == 2 and ran.stdout.is_empty()
  expect ran.stderr[0].starts_with("ringdate: post.txt: line 81: the last width can't be 0 or 999.")
}

test "a last width of 999.0 is a ring" {
  expected = """
    Dated: the outermost measured ring grew in 1488.
    The old module agrees.

    Timber: 85 rings. Reference: 1370 to 1529.

           year  overlap     r     t  rank t
    best   1488       85  0.58  6.55   10.64
    rival  1459       85  0.31  3.01    1.42
    rival  1444       75  0.31  2.83    2.02
    rival  1421       52  0.35  2.64    1.61
    rival  1450       81  0.24  2.23    2.06
    """
  expect run_command(write_samples(beam_in_hundredths() + ["999.0"])) == dated(expected)
}

test "a reference is refused if zeros pad its end, where they would hide the Unchecked warning" {
  var beam = sample_beam
  beam.remove(74)
  expect run_command(
    write_samples(beam, sample_reference_until(1465) + zeros_in(1466, 1529) + ["# end"])
  ) == refused("reference.txt: line 161: the last width can't be 0. Remove the padding")
}

test "a bad line is named before the padding and the end mark around it" {
  expect run_command(write_samples(["0", "1.5", "#N/A", "0.8", "999"], ["1370 1.0"]))
    == refused("beam.txt: line 3: expected a width, or a comment with a space after its #")
}
