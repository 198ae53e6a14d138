// Whole runs of the command with files that may add nothing to the print.
import server/scenarios { CommandResult, main_host, run_command, write_file }
import ./drains { check_report }
import ./main
import ./shapes { box, double_sided }
import ./stl { Facet }

const options = "--screen 40x12 --pixel 1 --layer 1"
const no_pockets = "pockets: 0 (0.000000 ml)"

fn cube() -> List<Facet> { box((0.0, 0.0, 0.0), (10.0, 10.0, 10.0)) }

// The files are 0.stl, 1.stl and so on.
fn check_refusal(models: [List<Facet>], message: Str) {
  scenarios.run(main.main, autostart: false, () => {
    for i, facets in models { write_file("{i}.stl", shapes.text_stl(facets)) }
    names = List.filled_by(models.size, i => "{i}.stl").join(" ")
    expect run_command("slice {names} -o out {options}")
      == CommandResult { exit_code: 1, stderr: "resin: {message}\n" }
    expect not main_host().edit_disk(disk => disk.is_folder("out"))
  })
}

const unlit = "it would light no pixel, so it may be empty, double-sided, or too small or thin"

test "a file with no triangles is refused beside a good one" with scenarios {
  check_refusal([cube(), []], "1.stl: {unlit}")
}

test "so is a double-sided one, and only the first such file is named" with scenarios {
  two_sided = double_sided(box((20.0, 0.0, 0.0), (30.0, 10.0, 10.0)))
  check_refusal([copy two_sided, cube()], "0.stl: {unlit}")
  check_refusal([cube(), copy two_sided, []], "1.stl: {unlit}")
  check_refusal([two_sided], "0.stl: {unlit}")
}

test "the first file is named if the print has no layers" with scenarios {
  foil = each([], box((0.0, 0.0, 0.0), (10.0, 10.0, 0.4)))
  check_refusal([foil, []], "0.stl: the model is empty, or thinner than half a layer")
}

test "a file is judged where it lies among the others" with scenarios {
  // On the plate by itself, this would be cut.
  check_refusal([cube(), box((12.0, 0.0, 0.6), (14.0, 2.0, 1.4))], "1.stl: {unlit}")

  // And this wouldn't.
  check_report([cube(), box((10.0, 0.0, 0.4), (12.0, 2.0, 0.6))], options, [
    "layers: 10",
    "resin: 1.004000 ml",
    "islands: 0",
    no_pockets,
  ])
}

test "a file may be given twice, be hidden in another, or be only gray" with scenarios {
  inner = box((2.0, 2.0, 2.0), (8.0, 8.0, 8.0))
  hair = box((11.0, 0.0, 0.0), (11.25, 4.0, 1.0))
  bar = box((13.0, 0.0, 0.0), (14.0, 10.0, 1.0))
  check_report([cube(), cube(), inner, hair, bar], options, [
    "layers: 10",
    "resin: 1.011004 ml",
    "islands: 0",
    no_pockets,
  ])
}

test "or be lost to hollowing or as a speck" with scenarios {
  inner = box((4.0, 4.0, 4.0), (6.0, 6.0, 6.0))
  flake = box((11.0, 0.0, 5.0), (12.0, 1.0, 6.0))
  check_report([cube(), inner, flake], "{options} --wall 2 --speck 1", [
    "layers: 10",
    "resin: 0.784000 ml",
    "islands: 0",
    "specks: 1",
    "pockets: 1 (0.216000 ml)",
    "layers 3-8: 0.216000 ml at (16, 3)",
  ])
}
