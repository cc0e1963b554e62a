// What the report takes the feed to promise.
import server/scenarios { run_command, write_file }
import ../command { inputs, with_example }

test "a survey on a day with no service says so" with scenarios {
  with_example(() => {
    write_file("watches.csv", "date,stop,from,until\n2027-01-09,101,7:00,9:00")
    write_file("sightings.csv", "date,stop,time,fleet")
    expect run_command(inputs).stdout.starts_with("No trip in the timetable was due")
  })
}

test "a bus isn't called turned back at a stop that its trip lists twice in a row" with scenarios {
  with_example(() => {
    write_file(
      "feed/stop_times.txt",
      """
        trip_id,departure_time,stop_id,stop_sequence
        7-north,07:00:00,100,1
        7-north,07:05:00,101,2
        7-north,07:05:00,101,3
        7-north,07:30:00,104,4
        """,
    )
    write_file("watches.csv", "date,stop,from,until\n2027-01-08,101,7:00,7:40")
    rows = [0, 1, 2, 3].map(bus => "2027-01-08,101,7:{bus}5,{bus}")
    write_file("sightings.csv", "date,stop,time,fleet\n{rows.join("\n")}")
    printed = run_command(inputs).stdout
    expect printed.contains("\n7          4        4  ") and not printed.contains("WENT WRONG")
  })
}
