// The command line, and all reading and writing of files.
import cli
import io
import system
import ./mesh { Mesh }
import ./stl

// Turns closed STL meshes into exposure masks for a resin printer.
type Command =
  | slice(models: Models)  // slice models, which print as their union

Command is cli.Cli

type Models = List<cli.File> where it.size > 0, "name at least one STL file"

// The ways that a run can fail. Each one holds the message for the user.
type Failure = refused(Text) | read_failed(Text)

fn read_model(file: cli.File) -> Mesh {
  bytes = io.read(file.path()) catch e { fail Failure.read_failed(e.unquoted()) }
  Mesh(stl.read(bytes)) catch e { fail Failure.refused("{file.text()}: {e}") }
}

fn slice(models: [cli.File]) {
  Console.print("triangles: {models.sum(file => read_model(file).triangles.size)}")
}

fn run(command: Command) {
  match command {
    :slice(models) => slice(models)
  }
}

fn report_error(exit_code: u8, message: Str) -> u8 {
  io.report(exit_code, "resin: {system.unquoted_line(message)}")
}

fn main() -> u8 {
  command = cli.read<Command>("resin") catch e { return cli.report(e) }
  run(command) catch failure {
    return match failure {
      :refused(message) => report_error(1, message)
      :read_failed(message) => report_error(2, message)
    }
  }

  0
}
