// Frames, from the design file to the printed bytes.
import server/scenarios { CommandResult, read_file_bytes, run_command, write_file }
import ../main { refusal, with_tool }
import ../pdf

// At 127 dpi, a millimeter is five pixels.
const framed = """
  \{"printer": \{"dpi": 127, "min_line": 0.1}, "page": \{"width": 2, "height": 2},
   "text": [\{"x": 0.4, "y": 0.4, "width": 1, "height": 1, "frame": 0.2}]}
  """

test "a frame lies just outside its area's pixels, and is rounded up to whole pixels"
    with scenarios {
  with_tool(() => {
    write_file("d.json", framed)
    expect run_command("A-1 -d d.json") == CommandResult {
      stdout: "P4\n10 10\n\0\0\u{7f}\0" + "A\0".repeat(5) + "\u{7f}\0" + "\0\0".repeat(2),
    }

    write_file(
      "d.json",
      """
        \{"printer": \{"dpi": 72, "min_line": 0.1}, "page": \{"width": 4, "height": 4},
         "text": [\{"x": 1.06, "y": 1.2, "width": 1, "height": 1, "frame": 0.36}]}
        """,
    )
    bar = "\u{7f}\0".repeat(2)
    expect run_command("A-1 -d d.json") == CommandResult {
      stdout: "P4\n11 11\n\0\0" + bar + "c\0".repeat(4) + bar + "\0\0".repeat(2),
    }
  })
}

test "a frame may reach the page's last row and column, but not run off it" with scenarios {
  with_tool(() => {
    tight = framed.replace(`2, "height": 2`, `1.6, "height": 1.4`).replace(`"y": 0.4`, `"y": 0.2`)
    write_file("d.json", tight)
    expect run_command("A-1 -d d.json") == CommandResult { stdout: "P4\n8 7\n\u{7f}AAAAA\u{7f}" }
    write_file("d.json", tight.replace(`"frame": 0.2`, `"frame": 0.201`))
    expect run_command("A-1 -d d.json")
      == refusal("d.json: the frame of text area 1 runs off the page")
  })
}

test "a frame of no width is refused, and so is one on the emblem" with scenarios {
  with_tool(() => {
    write_file("d.json", framed.replace(`"frame": 0.2`, `"frame": 0`))
    expect run_command("A-1 -d d.json")
      == refusal(`d.json: "text[0].frame": must be 0.001 to 10, with up to three decimal places`)
    write_file("d.json", framed.replace("[", `[], "emblem": `).replace("}]", "}"))
    expect run_command("A-1 -d d.json -e black.pgm")
      == refusal(`d.json: "emblem": line 2: the name at column 70 isn't allowed here`)
  })
}

test "a widened frame stops at the next text area, and leaves no sliver beside it" with scenarios {
  with_tool(() => {
    write_file(
      "d.json",
      """
        \{"printer": \{"dpi": 72, "min_line": 0.36}, "page": \{"width": 4, "height": 4},
         "text": [\{"x": 1.06, "y": 1.2, "width": 1, "height": 1, "frame": 0.001},
                  \{"x": 1.06, "y": 2.85, "width": 1, "height": 1}]}
        """,
    )
    rows = "\0\0" + "\u{7f}\0".repeat(2) + "c\0".repeat(6) + "\0\0".repeat(2)
    expect run_command("A-1 -d d.json") == CommandResult { stdout: "P4\n11 11\n{rows}" }
  })
}

test "framed areas that overlap are printed with one outline" with scenarios {
  with_tool(() => {
    write_file(
      "d.json",
      """
        \{"printer": \{"dpi": 127, "min_line": 0.1}, "page": \{"width": 2, "height": 2.4},
         "text": [\{"x": 0.4, "y": 0.4, "width": 1, "height": 1, "frame": 0.2},
                  \{"x": 0.4, "y": 1, "width": 1, "height": 1, "frame": 0.2}]}
        """,
    )
    rows = "\0\0\u{7f}\0" + "A\0".repeat(8) + "\u{7f}\0\0\0"
    expect run_command("A-1 -d d.json") == CommandResult { stdout: "P4\n10 12\n{rows}" }
  })
}

test "every page of a register has the frames, across strips and in both formats" with scenarios {
  with_tool(() => {
    write_file("r.txt", "A-1\nB-2\n")
    write_file(
      "d.json",
      """
        \{"edition": 2, "printer": \{"dpi": 127, "min_line": 0.1},
         "page": \{"width": 4.8, "height": 7.2},
         "text": [\{"x": 0.4, "y": 5.6, "width": 1, "height": 1, "frame": 0.2},
                  \{"x": 2, "y": 2.4, "width": 1, "height": 1},
                  \{"x": 3.6, "y": 0.4, "width": 1, "height": 1.2, "frame": 0.15}]}
        """,
    )
    empty = "\0\0\0"
    upper = "\0\0\u{7f}" + "\0\0A".repeat(6) + "\0\0\u{7f}"
    lower = "\u{7f}\0\0" + "A\0\0".repeat(5) + "\u{7f}\0\0"
    rows = empty + upper + empty.repeat(18) + lower + empty.repeat(2)
    command = "--register r.txt --strip-rows 32 -d d.json"
    expect run_command(command) == CommandResult { stdout: "P4\n24 36\n{rows}".repeat(2) }
    expect run_command("{command} -o job.pdf") == CommandResult {}
    found = pdf.read_pages(read_file_bytes("job.pdf") else panic("the job was saved"))
    expect found.map(page => page.rows) == [copy rows.bytes, copy rows.bytes]
  })
}
