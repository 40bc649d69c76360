// Fits each community's climate to its weather, and files that with its ship.
import parallel
import ../climate { Daily }
import ../pieces { ByName }
import ../school { Community }
import ../ship { Ship }
import ./schools_csv { Listed }
import ./sheets { Mistake, Sheet }

// Only those that have a school are kept.
pub fn fit_communities(
  listed: Listed,
  ships: Map<Text, Ship>,
  take all_weather: ByName<Daily>,
) -> Map<Text, Frozen<Community>> {
  var records = all_weather, first_lines = Map<Text, Int>()
  for _, entry in listed {
    _ = first_lines.get_or_insert(entry.row.community, entry.line)
  }

  places = first_lines.entry_list()
  fitted = parallel
    .map(places.chunks(climate.fitted_together).list(), some_places => {
      climate.finish(some_places.map(place => {
        MapEntry { key: name, value: line } = place
        if not ships.has(name) {
          fail Sheet.schools.mistake(line, "{name} isn't in ships.csv")
        }

        weather = records.get(name)
          else fail Sheet.schools.mistake(line, "{name} has no temperatures in weather.csv")
        climate.Study.new(weather) catch e {
          fail Mistake { sheet: :weather, message: "{name}: {e}" }
        }
      }))
    })
    .flatten()

  var used = places.map(place => records.swap_remove(place.key) else panic("it was fitted"))
  used.parallel_each((_, edit weather) => { weather = climate.in_order(replace(edit weather, [])) })

  var communities = Map<Text, Frozen<Community>>()
  for at, weather in take used {
    (name, local) = (places[at].key, fitted[at])
    ship = ships.get(name) else panic("it was looked for")
    communities[name] = Frozen.of(Community { ship, weather, climate: local })
  }

  communities
}
