// ringdate TIMBER REFERENCE
import cli
import io
import ./dating
import ./input
import ./report { report }
import ./series { Series, Width }
import ./sliding { Chronology }

// Dates a timber's outermost measured ring against a reference chronology.
data Options {
  timber: cli.File,     // one ring width on each line, innermost first
  reference: cli.File,  // a year and a width on each line, for consecutive years
}

Options is cli.Cli { timber as "TIMBER", reference as "REFERENCE" }

table Status  | exit_code: u8 {
  dated       | 0
  undated     | 1
  bad_input   | 2
  output_lost | 3
  bad_series  | 4
}

type Failure { status: Status, message: LogLine }

fn read_file<T: Owned>(file: cli.File, parse: fn(Str) -> T fails input.BadInput) -> T {
  text = io.read_text(file.path()) catch e { fail Failure { status: :bad_input, message: "{e}" } }
  parse(text) catch e { fail Failure { status: :bad_input, message: "{file}: {e}" } }
}

fn detrend(file: cli.File, widths: [Width]) -> Series {
  Series.detrend(widths) catch e { fail Failure { status: :bad_series, message: "{file}: {e}" } }
}

fn run(options: Options) -> Status {
  timber_widths = read_file(options.timber, input.parse_timber)
  listed = read_file(options.reference, input.parse_reference)
  timber = detrend(options.timber, timber_widths)
  reference = Chronology {
    first_year: listed.first_year,
    series: detrend(options.reference, listed.widths),
  }

  finding = dating.date(timber, reference)
  io.write_stdout(report(timber, reference, finding)) catch e {
    fail Failure { status: :output_lost, message: "the output is incomplete: {e}" }
  }

  if finding.outcome is :dated(_) { :dated } else { :undated }
}

fn main() -> u8 {
  options = cli.read<Options>("ringdate") catch e { return cli.report(e) }
  status = run(options) catch e {
    return io.report(e.status.exit_code, "ringdate: {e.message}")
  }

  status.exit_code
}
