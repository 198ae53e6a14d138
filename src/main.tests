// These tests run the real main on a simulated machine.
import server/scenarios { CommandResult, run_command, write_file }
import ./shapes

fn with_tool(scene: fn()) { scenarios.run(main, autostart: false, scene) }

fn failure(exit_code: Int, message: Str) -> CommandResult {
  CommandResult { exit_code, stderr: "resin: {message}\n" }
}

test "models are read in both forms" with scenarios {
  with_tool(() => {
    cube = shapes.box((0.0, 0.0, 0.0), (1.0, 1.0, 1.0))
    write_file("a.stl", shapes.binary_stl(cube))
    write_file("b.stl", shapes.text_stl(cube))
    expect run_command("slice a.stl b.stl") == CommandResult { stdout: "triangles: 24\n" }
  })
}

test "a model that can't be used is named" with scenarios {
  with_tool(() => {
    write_file("a.stl", "hello")
    expect run_command("slice a.stl")
      == failure(1, "a.stl: it isn't an STL file, or it has the wrong length")
    expect run_command("slice b.stl") == failure(2, "b.stl: no such file or folder")

    write_file("c.stl", shapes.binary_stl(shapes.box((0.0, 0.0, 0.0), (1.0, 2.0, 3.0))[1..]))
    expect run_command("slice c.stl") == failure(
      1,
      "c.stl: it isn't closed: there's a hole or a flipped triangle at the edge from (0, 0, 0) to (1, 2, 0)",
    )
  })
}
