import ../board
import ./samples { after_header, nearly_sound, with_row }

test "blank temperatures and other communities' weather are passed over" {
  files = with_row(:weather, "Cape,2027-07-01,\nElsewhere,2027-07-02,4\n")
  expect board.read(files)[0].community.weather.size == 730
}

test "ordinary weather takes the simple way, with any order of columns and either line ending" {
  end = each("\n", "\r\n")
  (header, lines) = (
    "\u{feff}mean_c,note,date,community{end}",
    "-0.5,,2027-01-01,Cap é{end},x,2027-01-02,Cove" + each("", end),
  )
  expect simple_weather(header, lines) == any_weather(header, lines)
    and any_weather(header, lines) is not none
}

test "whatever weather the simple way accepts, the library reads the same" (_run: u16) {
  for _ in 0..30 {
    weather = nearly_sound([
      "community,date,mean_c,note",
      "Cape,2028-02-29,-12.5,",
      "Cape,0000-01-01,60,ok",
      "Cove,9999-12-31,,",
      "é,2027-03-01,-0.0,",
      "Cove,2027-03-02,1.500,",
      "Cove,2027-03-03,-8.30000000000001,",
      "Cove,2027-03-04,17.299999999999997,",
    ])
    (header, lines) = after_header(weather)
    if simple_weather(header, lines) is some(found) { expect any_weather(header, lines) == found }
  }
}
