// Runs the whole command for its tests, which are in command/, with a file for each topic.
import system { FakeEnv, FakeLog, FakeStdout }

pub data CommandResult { exit_code: u8, stdout: Text = "", stderr: List<Text> = [] }

pub fn CommandResult.lines(self) -> List<Text> { @stdout.lines().map(line => "{line}") }

// The files are those of the calling test's disk.
pub fn run_command(arguments: [Text]) -> CommandResult {
  with Env = FakeEnv.new(), Log = FakeLog.new(), Stdout, Console = FakeStdout.new() {
    Env.arguments = arguments
    exit_code = main()
    CommandResult { exit_code, stdout: system.decode_file_name(Stdout.out), stderr: Log.lines }
  }
}

// These three build the results that tests expect. A report is given without its last line end.
pub fn dated(report: Str) -> CommandResult { CommandResult { exit_code: 0, stdout: "{report}\n" } }

pub fn undated(report: Str) -> CommandResult {
  CommandResult { exit_code: 1, stdout: "{report}\n" }
}

pub fn refused(message: Str, exit_code: u8 = 2) -> CommandResult {
  CommandResult { exit_code, stderr: ["ringdate: {message}"] }
}
