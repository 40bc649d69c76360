// Reads timetables.csv, which says when each school is open.
import csv
import ../pieces { ByName }
import ../timetable { Hours, MonthDay, Session, Weekdays }
import ./schools_csv { Listed }
import ./sheets { Name, Sheet, each_row }

data SessionRow {
  school: Name,
  from: MonthDay,
  to: MonthDay,
  days: Weekdays,
  opens: Hours,
  closes: Hours,
}

SessionRow is csv.Csv

pub fn read(text: Str, listed: Listed) -> ByName<Session> {
  sheet = Sheet.timetables
  var timetables = ByName<Session>()
  each_row<SessionRow>(sheet, text, (line, row) => {
    SessionRow { school, from, to, days, opens, closes } = row
    if not listed.has(school) { fail sheet.mistake(line, "{school} isn't in schools.csv") }
    if closes <= opens {
      fail sheet.mistake(line, "closes isn't after opens, on a 24-hour clock")
    }

    timetables.get_or_insert(school, []).push(Session { from, to, days, opens, closes })
  })

  timetables
}
