// The command line of stepchart.
import cli
import io
import system
import ./chart { Chart }
import ./outline
import ./parser

// Runs the commands of a sequential step chart.
data Options { command: Subcommand }

type Subcommand =
  | check(chart: cli.File)  // look for mistakes in a chart, and run nothing

Options is cli.Cli { command as "COMMAND" }

// Why a subcommand couldn't begin its work.
data Refusal { message: Text }

const exit_refused: u8 = 2

fn read_chart(file: cli.File) -> Chart {
  parser.parse(io.read_text(file.path())) catch outline.Mistake(mistake) {
    fail Refusal { message: "{file}:{mistake.line}: {mistake.message}" }
  }
}

fn perform(command: Subcommand) -> u8 {
  match command {
    :check(file) => {
      _ = read_chart(file)
      0
    }
  }
}

fn complain(exit_code: u8, message: Str) -> u8 {
  io.report(exit_code, "stepchart: {system.unquoted_line(message)}")
}

fn main() -> u8 {
  options = cli.read<Options>("stepchart") catch e { return cli.report(e) }
  perform(options.command) catch e {
    match e {
      Refusal(refusal) => complain(exit_refused, refusal.message)
      io.Error(error) => complain(exit_refused, error.unquoted())
    }
  }
}
