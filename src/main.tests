// These tests run the real main on a simulated machine, with the files in example/.
import server/scenarios { CommandResult, run_command, start_command, write_file }

const timetable: [(Str, [u8])] = embed "../example/timetable/"
const watches: [u8] = embed "../example/watches.csv"
const sightings: [u8] = embed "../example/sightings.csv"
const example_report: [u8] = embed "../example/report.txt"

const inputs = "feed watches.csv sightings.csv"

fn example_files() -> List<(Text, List<u8>)> {
  var files: List<(Text, List<u8>)> = [("watches.csv", watches), ("sightings.csv", sightings)]
  for (name, contents) in timetable { files.push(("feed/{name}", contents)) }
  files
}

fn with_files(files: [(Text, List<u8>)], scene: fn()) {
  borrowed = files.map(file => (file.0[..], file.1[..]))
  scenarios.run(main, autostart: false, files: borrowed, scene)
}

fn with_example(scene: fn()) { with_files(example_files(), scene) }

fn refusal(exit_code: u8, message: Str) -> CommandResult {
  CommandResult { exit_code, stderr: "nevercame: {message}\n" }
}

test "the example gives its report" with scenarios {
  with_example(() => {
    expect run_command(inputs) == CommandResult { stdout: example_report.utf8_lossy() }
  })
}

test "the options change the window and what counts as late or bunched" with scenarios {
  with_example(() => {
    expect run_command("{inputs} --max-early 2 --max-late 20").stdout
      .contains("from 07:23 to 07:45")
    expect not run_command("{inputs} --max-late 120").stdout.contains("missing")
    expect run_command("{inputs} --late-after 13").stdout.contains("14 min late")
    expect not run_command("{inputs} --late-after 14").stdout.contains("14 min late")
    expect not run_command("{inputs} --bunched-within 0").stdout.contains("bunched with")
    expect run_command("{inputs} --max-late 721").exit_code == 2
  })
}

test "doubtful notes are listed, and nothing is called missing because of them" with scenarios {
  with_example(() => {
    write_file(
      "watches.csv",
      """
        date,stop,from,until
        2027-01-08,105,7:00,8:15
        2027-01-08,202,6:00,6:30
        """,
    )
    write_file(
      "sightings.csv",
      """
        date,stop,time,fleet
        2027-01-08,105,7:05,9
        2027-01-08,105,7:45,8
        2027-01-08,103,7:45,8
        """,
    )

    printed = run_command(inputs).stdout
    expect printed.contains("not seen, unless it was the bus at College (105) at 07:45 (line 3)")
    expect not printed.contains("missing")
    expect printed.ends_with("""
      2027-01-08 06:00  no bus was noted at Library (202) from 06:00 to 06:30
      2027-01-08 07:05  bus 9 fills no trip: College (105) at 07:05 (line 2)
      2027-01-08 07:45  bus 8 can't have been at both Hospital (103) at 07:45 (line 4) and College (105) at 07:45 (line 3)
      2027-01-08 07:45  no watch is listed for Hospital (103) at 07:45 (line 4)

      """)
  })
}

test "a bus that's seen coming back too soon is reported as turned" with scenarios {
  with_example(() => {
    write_file(
      "sightings.csv",
      "date,stop,time,fleet\n2027-01-08,101,7:05,1\n2027-01-08,202,7:20,1",
    )
    write_file(
      "watches.csv",
      "date,stop,from,until\n2027-01-08,101,7:00,7:10\n2027-01-08,202,7:15,7:25",
    )
    expect run_command(inputs).stdout
      .contains("last seen at Market (101) at 07:05, on its next trip at Library (202) at 07:20")
  })
}

test "an early bus is reported where it was farthest ahead" with scenarios {
  with_example(() => {
    write_file(
      "sightings.csv",
      "date,stop,time,fleet\n2027-01-08,101,7:04,1\n2027-01-08,103,7:22:30,1",
    )
    expect run_command(inputs).stdout.contains("early    2 min 30 s early at Hospital (103)")
  })
}

test "a survey on a day with no service says so" with scenarios {
  with_example(() => {
    write_file("watches.csv", "date,stop,from,until\n2027-01-09,101,7:00,9:00")
    write_file("sightings.csv", "date,stop,time,fleet")
    expect run_command(inputs).stdout.starts_with("No trip in the timetable was due")
  })
}

test "a mistake in a file exits with 1, and a file that can't be read with 2" with scenarios {
  with_example(() => {
    expect run_command("feed sightings.csv watches.csv")
      == refusal(1, "sightings.csv: there's no column called from")
    expect run_command("watches.csv watches.csv sightings.csv")
      == refusal(1, "watches.csv: unzip the feed, and name its folder")
    expect run_command("feed watches.csv x") == refusal(2, `"x": no such file or folder`)
  })
}

test "a feed needs a calendar" with scenarios {
  with_files(example_files().filter(file => file.0 != "feed/calendar.txt"), () => {
    expect run_command(inputs)
      == refusal(1, "feed: there's neither a calendar.txt nor a calendar_dates.txt")
  })
}

test "a damaged file gives a report or a message, and never a crash" (
  file: u8,
  position: u16,
  new_byte: u8?,
) with scenarios {
  var files = example_files()
  edit contents = files[Int(file) % files.size].1
  index = Int(position) % contents.size
  if new_byte is some(byte) { contents[index] = byte } else { contents.truncate(index) }
  with_files(files, () => {
    result = run_command(inputs)
    if result.exit_code == 0 {
      expect result.stdout != "" and result.stderr == ""
    } else {
      expect result.exit_code == if result.stderr.contains("UTF-8") { 2 } else { 1 }
      expect result.stdout == "" and result.stderr.starts_with("nevercame: ")
    }
  })
}

test "a reader that goes away ends the tool with 141" with scenarios {
  with_example(() => {
    process = start_command(inputs)
    process.close_output()
    expect process.wait_for_exit(1m) == 141
  })
}
