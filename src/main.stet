// The command line, its messages and its exit codes.
import cli
import io
import system
import ./load
import ./mesh { Mesh }
import ./output
import ./overwrite { OldFiles }
import ./picture
import ./printer { Length, Pixel, Printer, Screen }
import ./sieve { SpeckSize }
import ./slicer { Slicer }
import ./stl
import ./unlit

// Turns closed STL meshes into exposure masks for a resin printer.
type Command =
  | slice(model: Models, SliceOptions)              // slice models, which print as their union
  | show(masks: cli.File, layer: Int, ShowOptions)  // draw one layer of a mask file

data SliceOptions {
  out: cli.File,  // the folder to write the print in
  wall: Length?,  // hollow the model, and leave a wall this thick
  drain: Length?,  // give each hollow a drain hole this wide, or fill it if none fits
  speck: SpeckSize?,  // leave out islands of at most this many pixels
  layer: Length = 0.05,  // the height of a layer
  screen: Screen = Screen { width: 3840, height: 2400 },  // the screen's size in pixels
  pixel: Pixel = Pixel { x: 0.05, y: 0.05 },  // a pixel's size, such as 0.035 or 0.019x0.024
}

data ShowOptions {
  out: cli.File,  // the PNG file to write
}

Command is cli.Cli
ShowOptions is cli.Cli { out as "-o --out FILE" }

SliceOptions is cli.Cli {
  out as "-o --out FOLDER",
  wall as "--wall MM",
  drain as "--drain MM",
  speck as "--speck N",
  layer as "--layer MM",
  screen as "--screen WxH",
  pixel as "--pixel MM"
}

type Models = List<cli.File> where it.size > 0, "name at least one STL file"

// The ways that a run can fail. Each one holds the message for the user.
type Failure = refused(Text) | read_failed(Text) | write_failed(Text)

fn read_model(file: cli.File) -> Mesh {
  bytes = io.read(file.path()) catch e { fail Failure.read_failed(e.unquoted()) }
  Mesh(stl.read(bytes)) catch e { fail Failure.refused("{file.text()}: {e}") }
}

// This comes before reading, which would be denied for a link that leads out of the folder.
fn refuse_to_overwrite(models: [cli.File], out: cli.File) {
  old_files = OldFiles.of(out.path()) catch e { fail Failure.write_failed(e.unquoted()) }
  for model in models {
    is_at_risk = old_files.has(model.path()) catch e { fail Failure.read_failed(e.unquoted()) }
    if is_at_risk {
      fail Failure.refused("{model.text()}: slicing into {out.text()} would remove or replace it")
    }
  }
}

fn slice(models: [cli.File], options: SliceOptions) {
  claim before output.write_print(_, job_source, _) {
    unlit.first_in(job_source.model) returned none
  }

  claim before output.write_print(_, _, _) { refuse_to_overwrite(models, options.out) returned _ }

  refuse_to_overwrite(models, options.out)
  machine = Printer { screen: options.screen, pixel: options.pixel, layer: options.layer }
  var meshes = List<Mesh>()
  for i, loaded in take load.binary_meshes(models.map(file => file.path())) {
    meshes.push(loaded else read_model(models[i]))
  }

  slicer = Slicer(meshes, machine, options.wall, options.drain, options.speck) catch e {
    fail Failure.refused("{e}")
  }

  if unlit.first_in(slicer.model) is some(file) {
    fail Failure.refused("{models[file].text()}: {unlit.reason(slicer.model)}")
  }

  io.write_stdout(output.write_print(options.out.path(), slicer)) catch e {
    fail Failure.write_failed(e.unquoted())
  }
}

fn show(masks: cli.File, number: Int, options: ShowOptions) {
  (header, layer) = output.read_layer(masks.path(), number) catch e {
    fail match e {
      output.ReadError(problem) => Failure.refused("{masks.text()}: {problem}")
      io.Error(problem) => Failure.read_failed(problem.unquoted())
    }
  }

  {
    if io.is_same_file(masks.path(), options.out.path()) {
      fail Failure.refused("the picture would replace the mask file")
    }

    io.save(options.out.path(), picture.of_mask(layer, header.machine.screen.width))
  } catch io.Error(e) {
    fail Failure.write_failed(e.unquoted())
  }
}

fn run(command: Command) {
  match command {
    :slice(models, options) => slice(models, options)
    :show(masks, number, options) => show(masks, number, options)
  }
}

fn report_error(exit_code: u8, message: Str) -> u8 {
  io.report(exit_code, "resin: {system.unquoted_line(message)}")
}

fn main() -> u8 {
  command = cli.read<Command>("resin") catch e { return cli.report(e) }
  if command is :slice(_, options) and options.drain is not none and options.wall is none {
    return cli.report(cli.invalid("resin", "--drain needs --wall"))
  }

  run(command) catch failure {
    return match failure {
      :refused(message) => report_error(1, message)
      :read_failed(message) => report_error(2, message)
      :write_failed(message) => report_error(3, message)
    }
  }

  0
}
