// What the dater sees when the old module gives another year, or an impossible series.
import ../legacy { Legacy, OldDate }
import ../made_up { reference_widths, timber_widths }
import ../main { refused, run_command }
import ./lab { lab_files }

with Fs, Disk = lab_files()

test "a year that the old module disputes isn't given" {
  Legacy.date.answer_next(OldDate { year: 1451, t: 9.0 })
  ran = run_command(["beam", "reference"])
  expect ran.exit_code == 1 and ran.lines()[0] == "Undated: the old module disagrees."
}

test "a bad series from the old detrending exits with 4" {
  Legacy.detrend.answer_next(List.filled(96, 1000))
  expect run_command(["beam", "reference"])
    == refused("beam: the old detrending gave 96 indices for 100 rings", exit_code: 4)
}

test "a bad series for a group's mean exits with 4" {
  beam = Legacy.detrend(timber_widths(1, 1450, 100))
  reference = Legacy.detrend(reference_widths(1))
  for indices in [beam, beam, reference, beam[..96].list()] { Legacy.detrend.answer_next(indices) }
  expect run_command(["twin", "beam", "reference"]) == refused(
    "the mean of beam's group: the old detrending gave 96 indices for 100 rings",
    exit_code: 4,
  )
}
