// These tests run the real main on a simulated machine.
import server/scenarios { CommandResult, check_all_or_nothing, read_file_bytes, run_command }

const blank = `{"printer": {"dpi": 254, "min_line": 0.1}, "page": {"width": 1.2, "height": 2}}`

fn with_tool(scene: fn()) {
  scenarios.run(main, autostart: false, files: [("blank.json", blank), ("bad.json", "[]")], scene)
}

fn refusal(message: Str) -> CommandResult {
  CommandResult { exit_code: 2, stderr: "guilloche: {message}\n" }
}

test "a design with no ornaments gives a blank page" with scenarios {
  with_tool(() => {
    expected = "P4\n12 20\n" + "\0".repeat(2 * 20)
    expect run_command("A-1 -d blank.json") == CommandResult { stdout: expected }
    expect run_command("A-1 -d blank.json -o page --strip-rows {each(1, 3, 20, 21)}")
      == CommandResult {}
    expect read_file_bytes("page") == copy expected.bytes
  })
}

test "bad input is refused before anything is written" with scenarios {
  with_tool(() => {
    expect run_command("A-1 -d x -o page") == refusal(`"x": no such file or folder`)
    expect run_command("A-1 -d bad.json -o page") == refusal("bad.json: must be an object")
    expect run_command("A-1 -d blank.json -o page --strip-rows 0").exit_code == 2
    expect read_file_bytes("page") is none
    expect run_command("A-1 -d blank.json -o ./blank.json")
      == refusal("--out would overwrite the input blank.json")
  })
}

test "a page that can't be saved has its own exit code" with scenarios {
  with_tool(() => {
    expect run_command("A-1 -d blank.json -o missing/page").exit_code == 3
  })
}

test "whatever fails, no partial page is left" with scenarios {
  with_tool(() => check_all_or_nothing("A-1 -d blank.json -o page"))
}
