// restage INPUT OUTPUT
import cli
import io
import json
import system
import ./conversion
import ./migration { Migration }
import ./report
import ./staged
import ./standard_output

// Converts pipelines whose jobs form a graph into sequential stages, and reports what that costs.
data Options {
  input: cli.File,   // the old pipelines, as JSON
  output: cli.File,  // where to write the new pipelines
}

Options is cli.Cli { input as "INPUT", output as "OUTPUT" }

type Failure = invalid_input(Text) | cannot_start(Text) | write_failed(Text)

// Nothing else can change a file, or write the output without `save`'s checks.
claim never uses files except [files.read, write_output]
claim never uses write_output except [save]
claim never uses save except [run]

fn run(options: Options) {
  claim before io.reader(path) { path == options.input.path() }
  claim if succeeds { save returned _ }

  // Nothing is written unless every pipeline is valid, and then it's what the input converts to.
  claim before save(given, migrations) {
    identical(given, options)
      and any io.Reader.read_all(_, _) returned source { conversion.converts(source, migrations) }
  }

  // The report is only printed for the migrations that were saved.
  claim before report.render(reported) {
    any save(_, saved) returned _ { identical(saved, reported) }
  }

  source = io.reader(options.input.path()).read_all() catch e { fail Failure.cannot_start("{e}") }
  migrations = conversion.convert(source) catch e {
    fail Failure.invalid_input("{options.input}: {e.message}")
  }

  save(options, migrations) catch io.Error(e) { fail Failure.write_failed("{e}") }
  io.with_stdout(print => print(report.render(migrations))) catch e {
    fail Failure.write_failed("the pipelines were written, but the report is incomplete: {e}")
  }
}

fn save(options: Options, migrations: [Migration]) {
  // The output is the JSON of each migration's stages, in order, and of nothing else.
  claim before write_output(_, contents) {
    any document: staged.OutputDocument {
      json.means(contents, document)
        and document.pipelines == migrations.map(migration => migration.after)
    }
  }

  // It goes where the user asked, and never over the input.
  claim before write_output(path, _) {
    path == options.output.path() and io.is_same_file(options.input.path(), path) returned false
  }

  // Nor does it replace the file that the report is about to be printed to.
  claim before write_output(path, _) { standard_output.would_replace_report(path) returned false }

  claim if succeeds { write_output returned _ }

  if io.is_same_file(options.input.path(), options.output.path()) {
    fail Failure.cannot_start("the output would overwrite the input")
  }

  if standard_output.would_replace_report(options.output.path()) {
    fail Failure.cannot_start("the output would overwrite the report")
  }

  document = staged.OutputDocument { pipelines: migrations.map(migration => migration.after) }
  write_output(options.output.path(), staged.to_json(document))
}

fn write_output(path: Path, contents: Str) {
  claim if succeeds {
    any io.save_or_print(out, _) returned _ { out == path }
  }

  claim never uses files except [io.save_or_print]

  io.save_or_print(path, add => add(contents))
}

// Prints the message on standard error, with any control characters escaped, and returns the code.
fn report_error(exit_code: u8, message: Str) -> u8 {
  io.report(exit_code, "restage: {system.unquoted_line(message)}")
}

fn main() -> u8 {
  claim if result == 0 { run never failed }

  options = cli.read<Options>("restage") catch e { return cli.report(e) }
  run(options) catch failure {
    return match failure {
      :invalid_input(message) => report_error(1, message)
      :cannot_start(message) => report_error(2, message)
      :write_failed(message) => report_error(3, message)
    }
  }

  0
}
