fn read_times(text: Str) -> Text {
  var times = List<Text>()
  Sheet { name: "s.csv", text }.each_row(["date", "time"], row => {
    times.push(clock.date_and_time_text(clock.midnight(row.date("date")) + row.time("time")))
  }) catch e {
    return e.message()
  }

  times.join("; ")
}

test "a spreadsheet's marks, capitals, spaces and empty rows don't matter" {
  expect read_times("\u{feff}Note, Time ,Date\r\nx, 8:05 ,2027-01-08\r\n,,\r\n,24:10,20270108\r\n")
    == "2027-01-08 08:05; 2027-01-09 00:10"
}

test "a mistake is reported with its file and line" {
  expect read_times(each("", "time\n")) == "s.csv: there's no column called date"
  expect read_times("date,time\n\n2027-01-08,\n") == "s.csv, line 3: time is blank"
  expect read_times("date,time\n2027-02-30,8:00\n")
    == `s.csv, line 2: date is "2027-02-30", which isn't a date such as 2027-01-08`
  expect read_times("date,time\n2027-01-08,8am\n")
    == `s.csv, line 2: time is "8am", which isn't a time such as 08:05`
  expect read_times("date,time\n2027-01-08,\"8:00\n") == "s.csv, line 2: a quote isn't closed"
}
