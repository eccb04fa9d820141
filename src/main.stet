// ringdate [--from YEAR] [--to YEAR] TIMBER... REFERENCE
import cli
import io
import system
import ./building { date_group }
import ./dating
import ./groups { Timber, form_groups }
import ./input
import ./report { building_report, report }
import ./series { Series, Width }
import ./sliding { Chronology }
import ./years { YearRange }

// Dates a timber's outermost measured ring against a reference chronology. Several timbers from one
// building are lined up with each other, and dated together. A YEAR may be negative, or beyond the
// reference's ends, and inner rings may be earlier than --from.
data Options {
  timbers: TimberFiles,  // one ring width on each line, innermost first
  reference: cli.File,   // a year and a width on each line, for consecutive years
  from: i32?,            // the earliest year for the outermost measured ring, included
  to: i32?,              // the latest year for the outermost measured ring, included
}
  where not (from is some(earliest) and to is some(latest) and earliest > latest),
    "--from is later than --to"

type TimberFiles = List<cli.File> where it.size > 0

Options is cli.Cli {
  timbers as "TIMBER", reference as "REFERENCE", from as "--from YEAR", to as "--to YEAR"
}

table Status  | exit_code: u8 {
  dated       | 0
  undated     | 1
  bad_input   | 2
  output_lost | 3
  bad_series  | 4
}

type Failure { status: Status, message: LogLine }

fn read_file<T: Owned>(file: cli.File, parse: fn(Str) -> T fails input.BadInput) -> T {
  text = io.read_text(file.path()) catch e { fail Failure { status: :bad_input, message: "{e}" } }
  parse(text) catch e { fail Failure { status: :bad_input, message: "{file}: {e}" } }
}

fn detrend(file: cli.File, widths: [Width]) -> Series {
  claim if succeeds { identical(result.widths[..], widths) }

  Series.detrend(widths) catch e { fail Failure { status: :bad_series, message: "{file}: {e}" } }
}

// Everything else sees the timbers in this order, so the order on the command line can't matter.
fn in_name_order(files: [cli.File]) -> List<cli.File> {
  claim if succeeds { is_permutation(result, files) }
  claim if succeeds {
    every at in 1..result.size {
      system.raw_name_bytes(result[at - 1].text()) <= system.raw_name_bytes(result[at].text())
        and result[at - 1].text() != result[at].text()
    }
  }

  sorted = files.sorted_by(file => system.raw_name_bytes(file.text()))
  for at in 1..sorted.size {
    if sorted[at].text() == sorted[at - 1].text() {
      fail Failure { status: :bad_input, message: "{sorted[at]}: this timber is named twice" }
    }
  }

  sorted
}

// A copy would join its original, and their mean could get a date that neither gets alone. Of
// several pairs, this names the first file that has a copy, and the first of its copies.
fn refuse_copies(files: [cli.File], widths: [List<Width>]) {
  claim succeeds == every first in 0..widths.size {
    every second in first + 1..widths.size { widths[first] != widths[second] }
  }

  for first in 0..widths.size {
    for second in first + 1..widths.size {
      if widths[first] == widths[second] {
        fail Failure {
          status: :bad_input,
          message: "{files[first]} and {files[second]}: their widths are the same",
        }
      }
    }
  }
}

// No timber counts twice in a report, whose groups have each of these timbers just once.
claim before form_groups(timbers) {
  every later in 0..timbers.size {
    every earlier in 0..later {
      timbers[earlier].series.widths != timbers[later].series.widths
    }
  }
}

fn run(options: Options) -> Status {
  files = in_name_order(options.timbers)
  widths = files.map(file => read_file(file, input.parse_timber))
  listed = read_file(options.reference, input.parse_reference)
  refuse_copies(files, widths)
  timbers = List.filled_by(files.size, at => Timber {
    name: files[at].text(),
    series: detrend(files[at], widths[at]),
  })

  // Detrending keeps the widths that were compared, so there are still no copies.
  prove timbers.size == widths.size
  prove every at in 0..timbers.size { identical(timbers[at].series.widths, widths[at]) }
  prove every later in 0..timbers.size {
    every earlier in 0..later {
      timbers[earlier].series.widths != timbers[later].series.widths
    }
  }

  reference = Chronology {
    first_year: listed.first_year,
    series: detrend(options.reference, listed.widths),
  }

  range = YearRange { from: options.from, to: options.to }
  (text, status) = if timbers is [timber] {
    date_alone(timber.series, reference, range)
  } else {
    date_together(timbers, reference, range)
  }

  // A name that isn't UTF-8 is printed as it was given too.
  io.write_stdout(system.raw_name_bytes(text)) catch e {
    fail Failure { status: :output_lost, message: "the output is incomplete: {e}" }
  }

  status
}

fn date_alone(timber: Series, reference: Chronology, range: YearRange) -> (Text, Status) {
  finding = dating.date(timber, reference, range)
  is_dated = finding.outcome is :dated(_)
  (report(timber, reference, finding, range), if is_dated { :dated } else { :undated })
}

fn date_together(
  take timbers: List<Timber>,
  reference: Chronology,
  range: YearRange,
) -> (Text, Status) {
  formed = form_groups(timbers) catch e {
    fail Failure {
      status: :bad_series,
      message: "the mean of {e.first_timber}'s group: {e.problem}",
    }
  }

  findings = formed.map(group => date_group(group, reference, range))
  is_all_dated = findings.all(finding => finding.dates_every_member())
  (building_report(findings, reference, range), if is_all_dated { :dated } else { :undated })
}

fn main() -> u8 {
  options = cli.read<Options>("ringdate", reject_repeats: true) catch e { return cli.report(e) }
  status = run(options) catch e {
    return io.report(e.status.exit_code, "ringdate: {e.message}")
  }

  status.exit_code
}
