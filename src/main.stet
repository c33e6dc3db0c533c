import cli
import io
import system
import ./in_order
import ./lines
import ./model { Model, ModelError }

// Runs a queueing model, and prints its history.
data Options {
  model: cli.FileOrDash,  // the model, in JSON, or - for standard input
}

Options is cli.Cli { model as "MODEL" }

fn read_model(file: cli.FileOrDash) -> Model {
  Model.parse(io.reader_or_stdin(file.path()).read_all())
}

fn main() -> u8 {
  options = cli.read<Options>("settle") catch e { return cli.report(e) }
  model = read_model(options.model) catch e {
    return io.report(2, "settle: {system.unquoted_line("{e}")}")
  }

  in_order.run(model, visit => Console.print(lines.event(model, visit)))
  0
}
