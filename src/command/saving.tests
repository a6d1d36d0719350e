// A save that fails or is stopped leaves the old file, and no other.
import tasks
import unix
import server/scenarios {
  CommandResult, check_all_or_nothing, count_files_containing, read_file_bytes, run_command,
  set_disk_fault, start_command, write_file,
}
import ../main { page_for, seal_warnings, small, with_tool }

test "a page that can't be saved has its own exit code" with scenarios {
  with_tool(() => {
    expect run_command("A-1 -d blank.json -o missing/page").exit_code == 3
  })
}

test "a register's PDF that can't be saved is reported once, with the reason" with scenarios {
  with_tool(() => {
    write_file("d.json", small)
    write_file("r.txt", "A-1\nB-2\n")
    reason = `"missing/job.pdf": no such file or folder`
    expect run_command("--register r.txt -d d.json -o missing/job.pdf")
      == CommandResult { exit_code: 3, stderr: "guilloche: the page wasn't written: {reason}\n" }
  })
}

test "whatever fails, no partial page is left" with scenarios {
  with_tool(() => check_all_or_nothing("A-1 -d blank.json -o page"))
}

test "whatever fails, the output is the whole job or is left as it was" with scenarios {
  with_tool(() => {
    write_file("r.txt", "A\nB\nC\n")
    write_file("page", "an earlier job")
    check_all_or_nothing("--register r.txt -d blank.json -o page --format {each("pbm", "pdf")}")
  })
}

test "a run that's stopped while it saves leaves no file behind, even a hidden one" with scenarios {
  with_tool(() => {
    set_disk_fault(:slow(2s))
    tool = start_command("A-1 -d seal.json -e black.pgm -o page")
    _ = tasks.sleep(1s)
    expect count_files_containing("P4\n") == 1 and read_file_bytes("page") is none

    signal: unix.SignalKind = each(:int, :term, :hup)
    tool.signal(signal)
    expect tool.wait_for_exit(10s) == 128 + signal.number
    expect count_files_containing("P4\n") == 0 and tool.stderr() == seal_warnings
  })
}

test "however slow the disk, a signal during a save leaves the old file or the whole job"
    with scenarios {
  with_tool(() => {
    job = "--register r.txt -d seal.json -e black.pgm"
    write_file("r.txt", "A\nB\n")
    whole = page_for(job)
    earlier = copy "P4\n1 1\n\0".bytes
    write_file("page", earlier)

    set_disk_fault(:slow(1m))
    tool = start_command("{job} -o page")
    _ = tasks.sleep(each(1s, 59s, 61s))
    signal: unix.SignalKind = each(:int, :term, :hup)
    tool.signal(signal)
    expect tool.wait_for_exit(5m) == 128 + signal.number
    expect read_file_bytes("page") is some(left) and (left == earlier or left == whole)
    expect count_files_containing("P4\n") == 1 and tool.stderr() == seal_warnings
  })
}
