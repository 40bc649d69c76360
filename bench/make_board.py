"""Writes a made-up board to time the program on.

    python3 bench/make_board.py tmp/board
    tmp/fuel-order tmp/board
    tmp/fuel-order tmp/board --winters 1000000 --risk 0.1
"""
import argparse
import math
import random
from datetime import date, timedelta
from pathlib import Path

parser = argparse.ArgumentParser(description="Writes a made-up board with 30 years of records.")
parser.add_argument("folder", type=Path)
parser.add_argument("--schools", type=int, default=200)
parser.add_argument("--communities", type=int, default=50)
parser.add_argument("--warmer", type=float, default=0, help="degrees to add to all weather")
parser.add_argument("--rows", choices=["grouped", "by-date", "shuffled"], default="grouped")
parser.add_argument("--seed", type=int, default=1)
options = parser.parse_args()
rng = random.Random(options.seed)


def make_weather():
    mean, swing = rng.uniform(-15, -5) + options.warmer, rng.uniform(14, 21)
    days, day, spell = {}, date(1997, 7, 1), 0
    while day < date(2027, 9, 1):
        if (day.month, day.day) == (7, 1):
            offset = rng.gauss(0, 1.3)
        spell = 0.8 * spell + rng.gauss(0, 0.6)
        winter = math.cos(math.tau * (day.timetuple().tm_yday - 30) / 365.25)
        days[day] = mean - swing * winter + offset + spell * (4.5 + 1.5 * winter)
        day += timedelta(1)
    return days


def make_readings(burns, capacity, due):
    """Yields a reading each month, and a last one from one to three months before the ship."""
    last = due - timedelta(rng.randint(30, 90))
    full = min(0.95 * capacity, sum(burns.values()) / 30 * rng.uniform(1.0, 1.2))
    level, delivered, thirst = 0.4 * capacity, 0, 1
    for day, burn in burns.items():
        if day == last or (day.day == 1 and (last - day).days > 3):
            yield day, min(capacity, max(0, int(level + rng.gauss(0, capacity / 500)))), delivered
            delivered, thirst = 0, rng.gauss(1, 0.04)
        if day == last:
            return
        is_ship_day = (day.month, day.day) == (due.month, due.day)
        if is_ship_day or level < 0.02 * capacity:
            liters = max(0, int(full - level)) if is_ship_day else capacity // 20
            level, delivered = level + liters, delivered + liters
        level -= thirst * burn


def write(name, header, rows):
    if name in ("weather", "readings") and options.rows == "by-date":
        rows.sort(key=lambda row: row[1])
    if options.rows == "shuffled":
        rng.shuffle(rows)
    lines = [header] + [",".join(map(str, row)) for row in rows]
    (options.folder / f"{name}.csv").write_text("\n".join(lines) + "\n")


places, ships, weather = [], [], []
for number in range(options.communities):
    place, due = f"Community {number}", date(2027, 8, 1) + timedelta(rng.randrange(60))
    days = make_weather()
    places.append((place, due, days))
    ships.append((place, due, rng.randint(30, 40), rng.choice([30, 40, 45, 45])))
    weather += [(place, day, f"{mean:.1f}") for day, mean in days.items() if rng.random() > 0.002]

homes = places + rng.choices(places, k=options.schools - len(places))
rng.shuffle(homes)
schools, timetables, readings = [], [], []
for number, (place, due, days) in enumerate(homes):
    school, night = f"School {number}", rng.randint(14, 17)
    heat_loss = rng.uniform(2, 22)
    base_load = heat_loss * rng.uniform(1, 4)
    burns = {day: base_load + heat_loss * max(night + 1 - mean, 0) for day, mean in days.items()}
    capacity = int(sum(burns.values()) / 30 * rng.uniform(1.25, 1.7))
    schools.append((school, place, capacity, rng.randint(20, 22), night))
    timetables.append((school, f"08-{rng.randint(10, 28)}", "12-18", "mon-fri", 8, 16))
    timetables.append((school, "01-05", f"06-{rng.randint(10, 20)}", "mon-fri", 8, 17))
    if rng.random() < 0.5:
        timetables.append((school, "09-01", "05-31", "sat", 10, 14))
    readings += [(school, *reading) for reading in make_readings(burns, capacity, due)]

options.folder.mkdir(parents=True, exist_ok=True)
write("schools", "school,community,tank_liters,day_c,night_c", schools)
write("timetables", "school,from,to,days,opens,closes", timetables)
write("readings", "school,date,level_liters,delivered_liters", readings)
write("weather", "community,date,mean_c", weather)
write("ships", "community,due,late_percent,max_days_late", ships)
