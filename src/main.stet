// The command line, and all reading and writing of files.
import cli
import io
import system
import ./mask
import ./mesh { Mesh }
import ./printer { Length, Pixel, Printer, Screen }
import ./stl
import ./sweep { Sweep }

// Turns closed STL meshes into exposure masks for a resin printer.
type Command =
  | slice(models: Models, SliceOptions)  // slice models, which print as their union

data SliceOptions {
  layer: Length = 0.05,  // the height of a layer
  screen: Screen = Screen { width: 3840, height: 2400 },  // the screen's size in pixels
  pixel: Pixel = Pixel { x: 0.05, y: 0.05 },  // a pixel's size, such as 0.035 or 0.019x0.024
}

Command is cli.Cli

SliceOptions is cli.Cli {
  layer as "--layer MM", screen as "--screen WxH", pixel as "--pixel MM"
}

type Models = List<cli.File> where it.size > 0, "name at least one STL file"

// The ways that a run can fail. Each one holds the message for the user.
type Failure = refused(Text) | read_failed(Text)

fn read_model(file: cli.File) -> Mesh {
  bytes = io.read(file.path()) catch e { fail Failure.read_failed(e.unquoted()) }
  Mesh(stl.read(bytes)) catch e { fail Failure.refused("{file.text()}: {e}") }
}

fn slice(models: [cli.File], options: SliceOptions) {
  machine = Printer { screen: options.screen, pixel: options.pixel, layer: options.layer }
  meshes = models.map(file => read_model(file))
  var layers = Sweep(meshes, machine) catch e { fail Failure.refused("{e}") }
  var exposure = i128(0)
  while not layers.is_done() {
    for layer in layers.advance(32) { exposure += mask.exposure(layer) }
  }

  Console.print("layers: {layers.layer_count}")
  Console.print("resin: {machine.milliliters(exposure).to_fixed(6)} ml")
}

fn run(command: Command) {
  match command {
    :slice(models, options) => slice(models, options)
  }
}

fn report_error(exit_code: u8, message: Str) -> u8 {
  io.report(exit_code, "resin: {system.unquoted_line(message)}")
}

fn main() -> u8 {
  command = cli.read<Command>("resin") catch e { return cli.report(e) }
  run(command) catch failure {
    return match failure {
      :refused(message) => report_error(1, message)
      :read_failed(message) => report_error(2, message)
    }
  }

  0
}
