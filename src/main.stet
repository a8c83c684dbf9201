// The command, which reads a voyage and passes it to the library.
import cli
import io
import system
import ../general_average { Statement, Voyage, adjust, statement_text }

// Reads a voyage in JSON from FILE or standard input, and prints who pays and who receives.
data Options {
  file: cli.FileOrDash?,
  json: Bool,  // print the statement as JSON
}

Options is cli.Cli { file as "FILE" }

table Failure  | exit_code: u8 {
  refused      | 1
  wrong_option | 2
  unreadable   | 2
  output_lost  | 3
}

fn report(failure: Failure, message: Str) -> u8 {
  io.report(failure.exit_code, "general-average: {system.unquoted_line(message)}")
}

fn print(output: Str) -> u8 {
  io.write_stdout(output) catch e { return report(:output_lost, "the output is incomplete: {e}") }

  0
}

fn help_text(request: cli.Error) -> Text { request.help.map(line => "{line}\n").join("") }

fn main() -> u8 {
  // The voyage is adjusted just as it was read, and its statement is printed just as it was made.
  claim before adjust(entered) {
    any Voyage.from_json(_) returned parsed { parsed == entered }
  }

  claim before statement_text(shown) {
    any adjust(_) returned made { made == shown }
  }

  claim before Statement.json(shown) {
    any adjust(_) returned made { made == shown }
  }

  claim before io.write_stdout(bytes) {
    (any statement_text(_) returned text { text.bytes == bytes })
      or (any Statement.json(_) returned text { text.bytes == bytes })
      or any help_text(_) returned text { text.bytes == bytes }
  }

  // Nothing is printed by a route that can't report lost output.
  claim never uses Stdout except [io.write_stdout, cli.read]
  claim before cli.read<Options>(_, _, _, _, prints_help) { not prints_help }

  options = cli.read<Options>("general-average", prints_help: false) catch e {
    if e.reason is :help { return print(help_text(e)) }
    return report(:wrong_option, "{e} (see --help)")
  }

  source = io.reader_or_stdin(options.file?.path()).read_all() catch e {
    return report(:unreadable, "{e}")
  }

  voyage = Voyage.from_json(source) catch e { return report(:refused, "{e}") }
  statement = adjust(voyage) catch e { return report(:refused, "{e}") }
  print(if options.json { statement.json() } else { statement_text(statement) })
}
