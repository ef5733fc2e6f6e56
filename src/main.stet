// stretch FILE...
import cli
import io
import system
import ./session

// Runs scripts about stretches along a pipeline, in the order given, and prints their results.
// A FILE that ends in .csv is a table of records, which the scripts know by the file's name.
data Options { files: Files }

type Files = List<cli.File> where it.size > 0

Options is cli.Cli { files as "FILE" }

fn load(file: cli.File) -> session.File {
  session.File { name: file.text(), text: io.read_text(file.path()) }
}

fn main() -> u8 {
  // Nothing is printed until every script has run without a mistake, and then it's all they gave.
  claim before io.write_stdout(bytes) { last session.run returned output and bytes == output.bytes }
  claim never uses Console except [io.write_stdout, io.report, cli.read, cli.report]

  options = cli.read<Options>("stretch") catch e { return cli.report(e) }
  files = options.files.map(load) catch e { return io.report(2, "stretch: {e}") }
  output = session.run(files) catch refusal {
    return io.report(1, system.unquoted_line(refusal.message))
  }

  io.write_stdout(output) catch e {
    return io.report(3, "stretch: the output is incomplete: {e}")
  }

  0
}
