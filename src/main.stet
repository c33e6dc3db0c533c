import cli
import io
import system
import ./model { Model }
import ./options { Options }
import ./run_output { print_run }

fn read_model(file: cli.FileOrDash) -> Model {
  Model.parse(io.reader_or_stdin(file.path()).read_all())
}

fn main() -> u8 {
  options = cli.read<Options>("settle") catch e { return cli.report(e) }
  model = read_model(options.model) catch e {
    return io.report(2, "settle: {system.unquoted_line("{e}")}")
  }

  limit = options.max_jobs()
  if model.job_count() > limit {
    return io.report(
      2,
      "settle: the stations start with more than the limit of {limit} jobs in all",
    )
  }

  _ = print_run(model, options)
  0
}
