// Reads weather.csv, which has each community's daily temperatures. It's long, so it's usually read
// in pieces.
import csv
import parallel
import time { Date }
import ../climate { Celsius, Daily }
import ../pieces { ByName }
import ../simple_csv
import ./sheets { Name, Sheet, each_row, piece_text }

data WeatherRow { community: Name, date: Date, mean_c: Celsius? }

WeatherRow is csv.Csv

pub fn read(text: Str) -> ByName<Daily> {
  var records = ByName<Daily>(), seen = Map<Text, Set<Date>>()
  each_row<WeatherRow>(:weather, text, (line, row) => {
    celsius = row.mean_c else return
    edit days = seen.get_or_insert(row.community, Set())
    if days.has(row.date) {
      fail Sheet.weather.mistake(line, "{row.community} has {row.date} twice")
    }

    days.add(row.date)
    records.get_or_insert(row.community, []).push(Daily.on(row.date, celsius))
  })

  records
}

pub fn read_piece(header: [u8], lines: [u8]) -> ByName<Daily>? {
  simple_weather(header, lines) else any_weather(header, lines)
}

fn simple_weather(header: [u8], lines: [u8]) -> ByName<Daily>? {
  simple_csv.read<Daily, 2>(header, lines, "community", ["date", "mean_c"], cells => {
    date = Date.parse(cells[0]) else return :unusual
    if cells[1].is_empty() { return :nothing }
    number = simple_csv.decimal(cells[1]) else return :unusual
    :row(Daily.on(date, Celsius.of(number) else return :unusual))
  })
}

fn any_weather(header: [u8], lines: [u8]) -> ByName<Daily>? {
  var records = ByName<Daily>()
  each_row<WeatherRow>(:weather, try piece_text(header, lines), (_, row) => {
    celsius = row.mean_c else return
    records.get_or_insert(row.community, []).push(Daily.on(row.date, celsius))
  }) catch _ {
    return none
  }

  records
}

// No one piece can show this, so it's asked once they've been joined.
pub fn has_a_day_twice(weather: ByName<Daily>) -> Bool {
  var records = List<[Daily]>()
  for _, days in weather { records.push(days) }
  parallel.find_where(records, days => {
    not climate.is_in_order(days) and not climate.is_in_order(climate.in_order(days))
  }) is not none
}
