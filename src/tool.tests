// Helpers for the tests that run the real command on a simulated machine.
import server/scenarios { CommandResult, main_host, read_file, run_command, write_file }
import ./main
import ./shapes
import ./stl { Facet }

// Options that make small prints, which can be worked out by hand.
pub const whole_millimeters = "--pixel 1 --layer 1"
pub const half_millimeters = "--pixel 0.5 --layer 0.5"
pub const small_printer = "--screen 40x12 {whole_millimeters}"

// The report's lines for lists that are empty.
pub const no_drains = "drains: 0 (0.000000 ml)"
pub const none_filled = "filled: 0 (0.000000 ml)"
pub const no_pockets = "pockets: 0 (0.000000 ml)"

pub fn with_tool(scene: fn()) { scenarios.run(main.main, autostart: false, scene) }

pub fn success(lines: [Str]) -> CommandResult {
  CommandResult { stdout: lines.map(line => "{line}\n").join("") }
}

pub fn failure(exit_code: Int, message: Str) -> CommandResult {
  CommandResult { exit_code, stderr: "resin: {message}\n" }
}

// Saves the files as 0.stl, 1.stl and so on, and slices them into out. Call it inside `with_tool`.
pub fn slice_files(files: [List<u8>], options: Str) -> CommandResult {
  for i, file in files { write_file("{i}.stl", file) }
  names = List.filled_by(files.size, i => "{i}.stl").join(" ")
  run_command("slice {names} -o out {options}")
}

// The same for models, which are saved as text.
pub fn slice_models(models: [List<Facet>], options: Str) -> CommandResult {
  slice_files(models.map(facets => shapes.text_stl(facets).into_bytes()), options)
}

pub fn check_report(models: [List<Facet>], options: Str, lines: [Str]) {
  with_tool(() => {
    expect slice_models(models, options) == success(lines)
    expect read_file("out/report.txt") == success(lines).stdout
  })
}

pub fn check_refusal(models: [List<Facet>], options: Str, message: Str) {
  with_tool(() => {
    expect slice_models(models, options) == failure(1, message)
    expect not main_host().edit_disk(disk => disk.is_folder("out"))
  })
}
