// The command's own behavior: its options, messages and exit codes. Each rule's reports are tested
// in reports/.
import server/scenarios { CommandResult, run_command, start_command, write_file }
import ./command { example_files, expect_report, inputs, with_example, with_files }

const example_report: [u8] = embed "../example/report.txt"

fn refusal(exit_code: u8, message: Str) -> CommandResult {
  CommandResult { exit_code, stderr: "nevercame: {message}\n" }
}

test "the example gives its report" with scenarios {
  with_example(() => {
    expect run_command(inputs) == CommandResult { stdout: example_report.utf8_lossy() }
  })
}

test "the options change the window and what counts as late or bunched" with scenarios {
  with_example(() => {
    expect run_command("{inputs} --max-early 2 --max-late 20").stdout
      .contains("from 07:23 to 07:45")
    expect not run_command("{inputs} --max-late 120").stdout.contains("missing")
    expect run_command("{inputs} --late-after 13").stdout.contains("14 min late")
    expect not run_command("{inputs} --late-after 14").stdout.contains("14 min late")
    expect not run_command("{inputs} --bunched-within 0").stdout.contains("bunched with")
    expect run_command("{inputs} --max-late 721").exit_code == 2
  })
}

test "the four options in minutes all apply together" with scenarios {
  expect_report(
    timed: [
      "n0800,r7,0 A08:00 B08:05 C08:15 D08:25",
      "n0810,r7,0 A08:10 B08:15 C08:25 D08:35",
      "n0830,r7,0 A08:30 B08:35 C08:45 D08:55",
    ],
    watched: ["2027-01-08,B,08:00,08:50"],
    seen: ["2027-01-08,B,08:14,401", "2027-01-08,B,08:18,402"],
    printed: """
      TRIPS BY ROUTE
      Route  Trips  On time  Early  Late  Turned back  Started short  Missing  Unconfirmed  Unwatched  Also bunched
      7          3        0      0     2            0              0        1            0          0             2

      AVERAGE WAIT, IN MINUTES
      Route   Hour  Promised  Experienced   Extra  Minutes counted
      7      08:00       7.5      >= 14.4  >= 6.9               35
      >= means that riders were still waiting when a watch ended.

      TRIPS THAT WENT WRONG
      Starts            Route  Trip   Bus  Verdict  Details
      2027-01-08 08:00  7      n0800  401  late     9 min late at Market (B); bunched with 402 at Market (B) at 08:14
      2027-01-08 08:10  7      n0810  402  late     3 min late at Market (B); bunched with 401 at Market (B) at 08:18
      2027-01-08 08:30  7      n0830  -    missing  due at Market (B) at 08:35, watched from 08:33 to 08:45

      """,
    options: "--max-early 2 --max-late 10 --late-after 2 --bunched-within 4",
  )
}

test "a mistake in a file exits with 1, and a file that can't be read with 2" with scenarios {
  with_example(() => {
    expect run_command("feed sightings.csv watches.csv")
      == refusal(1, "sightings.csv: there's no column called from")
    expect run_command("watches.csv watches.csv sightings.csv")
      == refusal(1, "watches.csv: unzip the feed, and name its folder")
    expect run_command("feed watches.csv absent.csv")
      == refusal(2, `"absent.csv": no such file or folder`)
  })
}

test "a feed needs a calendar" with scenarios {
  with_files(example_files().filter(file => file.0 != "feed/calendar.txt"), () => {
    expect run_command(inputs)
      == refusal(1, "feed: there's neither a calendar.txt nor a calendar_dates.txt")
  })
}

test "a watch still needs a start, an until column, and an end that's blank or a time"
    with scenarios {
  with_example(() => {
    write_file("watches.csv", "date,stop,from,until\n2027-01-08,101,,")
    expect run_command(inputs) == refusal(1, "watches.csv, line 2: from is blank")
    write_file("watches.csv", "date,stop,from,until\n2027-01-08,101,08:00,?")
    expect run_command(inputs)
      == refusal(1, `watches.csv, line 2: until is "?", which isn't a time such as 08:05`)
    write_file("watches.csv", "date,stop,from\n2027-01-08,101,08:00")
    expect run_command(inputs) == refusal(1, "watches.csv: there's no column called until")
  })
}

test "a damaged file gives a report or a message, and never a crash" (
  file: u8,
  position: u16,
  new_byte: u8?,
) with scenarios {
  var files = example_files()
  edit contents = files[Int(file) % files.size].1
  index = Int(position) % contents.size
  if new_byte is some(byte) { contents[index] = byte } else { contents.truncate(index) }
  with_files(files, () => {
    result = run_command(inputs)
    if result.exit_code == 0 {
      expect result.stdout != "" and result.stderr == ""
    } else {
      expect result.exit_code == if result.stderr.contains("UTF-8") { 2 } else { 1 }
      expect result.stdout == "" and result.stderr.starts_with("nevercame: ")
    }
  })
}

test "a reader that goes away ends the tool with 141" with scenarios {
  with_example(() => {
    process = start_command(inputs)
    process.close_output()
    expect process.wait_for_exit(1m) == 141
  })
}
