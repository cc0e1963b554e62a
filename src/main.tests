// The command's own behavior: its options, messages and exit codes. Each rule's reports are tested
// in reports/.
import server/scenarios { CommandResult, run_command, start_command, write_file }
import ./command { example_files, inputs, with_example, with_files }

const example_report: [u8] = embed "../example/report.txt"

fn refusal(exit_code: u8, message: Str) -> CommandResult {
  CommandResult { exit_code, stderr: "nevercame: {message}\n" }
}

test "the example gives its report" with scenarios {
  with_example(() => {
    expect run_command(inputs) == CommandResult { stdout: example_report.utf8_lossy() }
  })
}

test "the options change the window and what counts as late or bunched" with scenarios {
  with_example(() => {
    expect run_command("{inputs} --max-early 2 --max-late 20").stdout
      .contains("from 07:23 to 07:45")
    expect not run_command("{inputs} --max-late 120").stdout.contains("missing")
    expect run_command("{inputs} --late-after 13").stdout.contains("14 min late")
    expect not run_command("{inputs} --late-after 14").stdout.contains("14 min late")
    expect not run_command("{inputs} --bunched-within 0").stdout.contains("bunched with")
    expect run_command("{inputs} --max-late 721").exit_code == 2
  })
}

test "a mistake in a file exits with 1, and a file that can't be read with 2" with scenarios {
  with_example(() => {
    expect run_command("feed sightings.csv watches.csv")
      == refusal(1, "sightings.csv: there's no column called from")
    expect run_command("watches.csv watches.csv sightings.csv")
      == refusal(1, "watches.csv: unzip the feed, and name its folder")
    expect run_command("feed watches.csv x") == refusal(2, `"x": no such file or folder`)
  })
}

test "a feed needs a calendar" with scenarios {
  with_files(example_files().filter(file => file.0 != "feed/calendar.txt"), () => {
    expect run_command(inputs)
      == refusal(1, "feed: there's neither a calendar.txt nor a calendar_dates.txt")
  })
}

test "a watch still needs a start, an until column, and an end that's blank or a time"
    with scenarios {
  with_example(() => {
    write_file("watches.csv", "date,stop,from,until\n2027-01-08,101,,")
    expect run_command(inputs) == refusal(1, "watches.csv, line 2: from is blank")
    write_file("watches.csv", "date,stop,from,until\n2027-01-08,101,08:00,?")
    expect run_command(inputs)
      == refusal(1, `watches.csv, line 2: until is "?", which isn't a time such as 08:05`)
    write_file("watches.csv", "date,stop,from\n2027-01-08,101,08:00")
    expect run_command(inputs) == refusal(1, "watches.csv: there's no column called until")
  })
}

test "a damaged file gives a report or a message, and never a crash" (
  file: u8,
  position: u16,
  new_byte: u8?,
) with scenarios {
  var files = example_files()
  edit contents = files[Int(file) % files.size].1
  index = Int(position) % contents.size
  if new_byte is some(byte) { contents[index] = byte } else { contents.truncate(index) }
  with_files(files, () => {
    result = run_command(inputs)
    if result.exit_code == 0 {
      expect result.stdout != "" and result.stderr == ""
    } else {
      expect result.exit_code == if result.stderr.contains("UTF-8") { 2 } else { 1 }
      expect result.stdout == "" and result.stderr.starts_with("nevercame: ")
    }
  })
}

test "a reader that goes away ends the tool with 141" with scenarios {
  with_example(() => {
    process = start_command(inputs)
    process.close_output()
    expect process.wait_for_exit(1m) == 141
  })
}
