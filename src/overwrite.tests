// Whole runs of the command whose models may be among the files that it replaces.
import server/scenarios { CommandResult, read_file, run_command, write_file }
import ./shapes { cube, text_stl }
import ./tool { failure, no_pockets, small_printer, success, with_tool }

const model_text = text_stl(cube(0.0, 10.0))

fn accepted() -> CommandResult {
  success(["layers: 10", "resin: 1.000000 ml", "islands: 0", no_pockets])
}

fn refusal(model: Str, out: Str) -> CommandResult {
  failure(1, "{model}: slicing into {out} would remove or replace it")
}

test "a model isn't replaced by its report, but may be sliced into another folder" with scenarios {
  with_tool(() => {
    write_file("out/report.txt", model_text)
    expect run_command("slice out/report.txt -o out {small_printer}")
      == refusal("out/report.txt", "out")
    expect io.list_names("out") == ["report.txt"] and read_file("out/report.txt") == model_text
    expect run_command("slice out/report.txt -o other {small_printer}") == accepted()
  })
}

test "a name in capitals is replaced only on a disk that ignores case" with scenarios {
  with_tool(() => {
    (ignores_case, model) = (each(false, true), each("out/REPORT.TXT", "out/Islands-00002.PNG"))
    scenarios.main_host().edit_disk(disk => { disk.ignores_case = ignores_case })
    write_file(model, model_text)
    expect run_command("slice {model} -o out {small_printer}")
      == if ignores_case { refusal(model, "out") } else { accepted() }
    expect read_file(model) == model_text
  })
}
