// Whole runs of the command whose models may be among the files that it replaces.
import server/scenarios { CommandResult, read_file, run_command, write_file }
import ./main
import ./shapes

const options = "--screen 40x12 --pixel 1 --layer 1"
const report = "layers: 10\nresin: 1.000000 ml\nislands: 0\npockets: 0 (0.000000 ml)\n"

fn cube() -> Text {
  shapes.text_stl(shapes.box((0.0, 0.0, 0.0), (10.0, 10.0, 10.0)))
}

fn refusal(model: Str, out: Str) -> CommandResult {
  message = "resin: {model}: slicing into {out} would remove or replace it\n"
  CommandResult { exit_code: 1, stderr: message }
}

test "a model isn't replaced by its report, but may be sliced into another folder" with scenarios {
  scenarios.run(main.main, autostart: false, () => {
    write_file("out/report.txt", cube())
    expect run_command("slice out/report.txt -o out {options}") == refusal("out/report.txt", "out")
    expect io.list_names("out") == ["report.txt"] and read_file("out/report.txt") == cube()
    expect run_command("slice out/report.txt -o other {options}")
      == CommandResult { stdout: report }
  })
}

test "a name in capitals is replaced only on a disk that ignores case" with scenarios {
  scenarios.run(main.main, autostart: false, () => {
    (ignores_case, model) = (each(false, true), each("out/REPORT.TXT", "out/Islands-00002.PNG"))
    scenarios.main_host().edit_disk(disk => { disk.ignores_case = ignores_case })
    write_file(model, cube())
    expect run_command("slice {model} -o out {options}")
      == if ignores_case { refusal(model, "out") } else { CommandResult { stdout: report } }
    expect read_file(model) == cube()
  })
}
