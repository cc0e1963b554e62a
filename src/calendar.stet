// Which of a GTFS feed's services run on which dates.
import time { Date }
import ./sheet { Row, Sheet }

const weekdays = ["monday", "tuesday", "wednesday", "thursday", "friday", "saturday", "sunday"]

data Weekly { runs_on: List<Bool>, first: Date, last: Date }

pub type Calendar {
  weekly: Map<Text, Weekly> = Map(),
  exceptions: Map<(Text, Date), Bool> = Map(),  // whether a service runs on a date
}

// Reads calendar.txt and calendar_dates.txt. A feed needs only one of them.
pub fn parse(weekly: Sheet?, exceptions: Sheet?) -> Calendar {
  var calendar = Calendar {}
  if weekly is some(file) {
    file.each_row(["service_id", "start_date", "end_date"], row => {
      service = row.required("service_id")
      if calendar.weekly.has(service) { fail row.invalid("service {service} is listed twice") }
      calendar.weekly[service] = Weekly {
        runs_on: weekdays.map(weekday => parse_choice(row, weekday, yes: "1", no: "0")),
        first: row.date("start_date"),
        last: row.date("end_date"),
      }
    })
  }

  if exceptions is some(file) {
    file.each_row(["service_id", "date", "exception_type"], row => {
      runs = parse_choice(row, "exception_type", yes: "1", no: "2")
      calendar.exceptions[(row.required("service_id"), row.date("date"))] = runs
    })
  }

  calendar
}

fn parse_choice(row: Row, column: Str, yes: Str, no: Str) -> Bool {
  cell = row.required(column)
  if cell != yes and cell != no { fail row.misfit(column, "{yes} or {no}") }
  cell == yes
}

pub fn Calendar.runs(self, service: Str, date: Date) -> Bool {
  if @exceptions.get((service, date)) is some(runs) { return runs }
  weekly = @weekly.get(service) else return false
  weekly.first <= date <= weekly.last and weekly.runs_on[date.weekday() - 1]
}

test "a weekday service keeps to its dates, and exceptions override it" {
  weekly = "service_id,{weekdays.join(",")},start_date,end_date\nw,1,1,1,1,1,0,0,20270105,20270111"
  exceptions = "service_id,date,exception_type\nw,20270106,2\nw,20270110,1\nfair,20270109,1"
  calendar = parse(Sheet { name: "a", text: weekly }, Sheet { name: "b", text: exceptions })
  january = List.filled_by(31, i => Date { year: 2027, month: 1, day: i + 1 })
  expect january.filter(date => calendar.runs("w", date)).map(date => date.day) == [5, 7, 8, 10, 11]
  expect january.filter(date => calendar.runs("fair", date)).map(date => date.day) == [9]
}

expect parse(none, Sheet {
  name: "b",
  text: "service_id,date,exception_type\nw,20270106,0",
}) fails sheet.InvalidInput { line: 2, .. }
