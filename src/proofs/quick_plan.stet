// Why the answers to a survey's questions are the amounts that a plan's rules ask for.
part of quick_plan

spec fn amounts(stretch: Stretch, site: Site, settings: Settings) -> List<Int> {
  survey.amounts(site.ahead, stretch, settings.winters, settings.seed)
}

spec fn is_ranked(liters: Int, rank: Int, all: [Int]) -> Bool {
  winters_short(all, liters) < rank <= winters_short(all, liters - 1)
}

// The amount at the tolerated rank, or zero if there's none, is the least that's enough.
proof fn a_rank_is_least_enough(liters: Int, all: [Int], tolerance: Percent) {
  require 1 <= all.size <= risk.max_winters
  require if tolerated_rank(tolerance, all.size) is some(rank) {
    is_ranked(liters, rank, all)
  } else {
    liters == 0
  }

  claim risk.is_least_enough(max(liters, 0), all, tolerance)
}

proof fn surpluses_are_no_need(all: [Int], needs: [Int], liters: Int) {
  require needs.size == all.size, every at, need in needs { need == max(all[at], 0) }
  claim liters < 0 or winters_short(needs, liters) == winters_short(all, liters)

  if all.size > 0 {
    surpluses_are_no_need(all[..all.size - 1], needs[..all.size - 1], liters)
  }
}

proof fn needs_are_surveyed(site: Site, settings: Settings, liters: Int) {
  spec burns = rules.burns(site, settings)
  spec surveyed = amounts(from_order(site.tank, :next_ship), site, settings)
  claim liters < 0
    or winters_short(order.needs(site.tank, burns), liters) == winters_short(surveyed, liters)
  claim order.winters_short(site.tank, burns, liters)
    == winters_short(order.needs(site.tank, burns), liters)

  surpluses_are_no_need(surveyed, order.needs(site.tank, burns), liters)
}

proof fn early_shortages_are_surveyed(site: Site, settings: Settings) {
  spec surveyed = amounts(since_reading(:ship), site, settings)
  claim rules.burns(site, settings).count(burn => burn.before_ship > site.tank.level)
    == winters_short(surveyed, site.tank.level)

  the_meter_starts_at_zero(site, settings)
  prove rules.burns(site, settings).map(burn => Int(burn.before_ship)) == surveyed
}

spec fn level_after(used: Int, stock: Int, added: Int) -> Int { max(stock - used, 0) + added }

proof fn levels_fall_with_use(uses: [Int], levels: [Int], stock: Int, added: Int, used: Int) {
  require levels.size == uses.size,
    every at, level in levels { level == level_after(uses[at], stock, added) }

  spec own = level_after(used, stock, added)
  claim winters_short(levels, own) <= uses.size - winters_short(uses, used - 1)
  claim winters_short(levels, own - 1) >= uses.size - winters_short(uses, used)

  last = uses.size - 1
  if last >= 0 {
    levels_fall_with_use(uses[..last], levels[..last], stock, added, used)
  }
}

proof fn the_meter_starts_at_zero(site: Site, settings: Settings) {
  claim every at in 0..settings.winters {
    plain_run.winter(site.ahead, settings.seed, at).by_day(0) == 0
  }

  prove plain_run.shown(0.0) == 0
}

proof fn levels_are_surveyed(site: Site, settings: Settings, month: MonthStart, ordered: Liters) {
  require is_ahead(month, site.ahead)

  spec uses =
    amounts(typical_use(month, site.ahead, site.tank, settings.winters).stretch, site, settings)
  spec stock = if month.day <= site.ahead.due_day { site.tank.level } else { ordered }
  spec added = if month.day == site.ahead.due_day { ordered } else { 0 }
  claim every at, level in rules.levels(month.date, ordered, site, settings) {
    level == level_after(uses[at], stock, added)
  }

  the_meter_starts_at_zero(site, settings)
  cases month.day < site.ahead.due_day, month.day == site.ahead.due_day
}
