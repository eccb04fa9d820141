// ringdate [--from YEAR] [--to YEAR] TIMBER... REFERENCE
import cli
import io
import system
import ./building { date_group }
import ./dating
import ./groups { Timber, form_groups }
import ./input
import ./report { building_report, report }
import ./series { Series, Width }
import ./sliding { Chronology }
import ./years { YearRange }

// Dates a timber's outermost measured ring against a reference chronology. Several timbers from one
// building are lined up with each other, and dated together. A YEAR may be negative, or beyond the
// reference's ends, and inner rings may be earlier than --from.
data Options {
  timbers: TimberFiles,  // one ring width on each line, innermost first
  reference: cli.File,   // a year and a width on each line, for consecutive years
  from: i32?,            // the earliest year for the outermost measured ring, included
  to: i32?,              // the latest year for the outermost measured ring, included
}
  where not (from is some(earliest) and to is some(latest) and earliest > latest),
    "--from is later than --to"

type TimberFiles = List<cli.File> where it.size > 0

Options is cli.Cli {
  timbers as "TIMBER", reference as "REFERENCE", from as "--from YEAR", to as "--to YEAR"
}

table Status  | exit_code: u8 {
  dated       | 0
  undated     | 1
  bad_input   | 2
  output_lost | 3
  bad_series  | 4
}

type Failure { status: Status, message: LogLine }

fn read_file<T: Owned>(file: cli.File, parse: fn(Str) -> T fails input.BadInput) -> T {
  text = io.read_text(file.path()) catch e { fail Failure { status: :bad_input, message: "{e}" } }
  parse(text) catch e { fail Failure { status: :bad_input, message: "{file}: {e}" } }
}

fn detrend(file: cli.File, widths: [Width]) -> Series {
  claim if succeeds { identical(result.widths[..], widths) }

  Series.detrend(widths) catch e { fail Failure { status: :bad_series, message: "{file}: {e}" } }
}

// Everything else sees the timbers in this order, so the order on the command line can't matter.
fn in_name_order(files: [cli.File]) -> List<cli.File> {
  claim if succeeds { is_permutation(result, files) }
  claim if succeeds {
    every at in 1..result.size {
      system.raw_name_bytes(result[at - 1].text()) <= system.raw_name_bytes(result[at].text())
        and result[at - 1].text() != result[at].text()
    }
  }

  sorted = files.sorted_by(file => system.raw_name_bytes(file.text()))
  for at in 1..sorted.size {
    if sorted[at].text() == sorted[at - 1].text() {
      fail Failure { status: :bad_input, message: "{sorted[at]}: this timber is named twice" }
    }
  }

  sorted
}

// A timber's file, and the widths that were read from it.
data MeasuredTimber { file: cli.File, widths: List<Width> }

fn read_timber(file: cli.File) -> MeasuredTimber {
  MeasuredTimber { file, widths: read_file(file, input.parse_timber) }
}

fn detrend_timbers(timbers: [MeasuredTimber]) -> List<Timber> {
  // Detrending keeps the widths, so it can't make a copy.
  claim if succeeds {
    identical(result.map(timber => timber.series.widths), timbers.map(timber => timber.widths))
  }

  timbers.map(timber => Timber {
    name: timber.file.text(),
    series: detrend(timber.file, timber.widths),
  })
}

spec fn has_no_copies(widths: [List<Width>]) -> Bool {
  every first in 0..widths.size {
    every second in first + 1..widths.size { widths[first] != widths[second] }
  }
}

// No timber counts twice in a report, whose groups have each of these timbers just once.
claim before form_groups(timbers) { has_no_copies(timbers.map(timber => timber.series.widths)) }

// A copy would join its original, and their mean could get a date that neither gets alone. Of
// several pairs, this names the first file that has a copy, and the first of its copies.
fn refuse_copies(timbers: [MeasuredTimber]) {
  claim succeeds == has_no_copies(timbers.map(timber => timber.widths))

  for at, timber in timbers {
    if timbers[at + 1..].first_where(later => later.widths == timber.widths) is some(twin) {
      fail Failure {
        status: :bad_input,
        message: "{timber.file} and {twin.file}: their widths are the same",
      }
    }
  }
}

// The order of these steps decides which of several faults is reported: a bad file, then copies,
// and then an impossible series.
fn load(options: Options) -> (List<Timber>, Chronology) {
  measured = in_name_order(options.timbers).map(file => read_timber(file))
  listed = read_file(options.reference, input.parse_reference)
  refuse_copies(measured)
  timbers = detrend_timbers(measured)
  series = detrend(options.reference, listed.widths)
  (timbers, Chronology { first_year: listed.first_year, series })
}

fn date_alone(timber: Series, reference: Chronology, range: YearRange) -> (Text, Status) {
  finding = dating.date(timber, reference, range)
  is_dated = finding.outcome is :dated(_)
  (report(timber, reference, finding, range), if is_dated { :dated } else { :undated })
}

fn date_together(
  take timbers: List<Timber>,
  reference: Chronology,
  range: YearRange,
) -> (Text, Status) {
  formed = form_groups(timbers) catch e {
    fail Failure {
      status: :bad_series,
      message: "the mean of {e.first_timber}'s group: {e.problem}",
    }
  }

  findings = formed.map(group => date_group(group, reference, range))
  is_all_dated = findings.all(finding => finding.dates_every_member())
  (building_report(findings, reference, range), if is_all_dated { :dated } else { :undated })
}

fn print_report(text: Str) {
  // A name that isn't UTF-8 is printed as it was given too.
  io.write_stdout(system.raw_name_bytes(text)) catch e {
    fail Failure { status: :output_lost, message: "the output is incomplete: {e}" }
  }
}

fn run(options: Options) -> Status {
  (timbers, reference) = load(options)
  range = YearRange { from: options.from, to: options.to }
  (text, status) = if timbers is [timber] {
    date_alone(timber.series, reference, range)
  } else {
    date_together(timbers, reference, range)
  }

  print_report(text)
  status
}

fn main() -> u8 {
  options = cli.read<Options>("ringdate", reject_repeats: true) catch e { return cli.report(e) }
  status = run(options) catch e {
    return io.report(e.status.exit_code, "ringdate: {e.message}")
  }

  status.exit_code
}
