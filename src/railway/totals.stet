// What a day came to for each company.
import ./report { Report }

pub data Totals {
  company: Text,
  fares: Int,
  refunds: Int,
  costs: Int,
  profit: Int,
  minutes_late: Int,
  minutes_inflicted: Int,  // The minutes of its rivals' delay that its trains were blamed for.
  minutes_caused: Int,     // Those that began with its trains.
}

// The companies are in the report's order.
pub fn of_day(day: Report) -> List<Totals> {
  (hold_ups, origins) = (day.hold_ups(), day.origins())
  var inflicted = Map<Text, Int>(), caused = Map<Text, Int>()
  for held in hold_ups {
    charge(edit inflicted, day, held.train, held.by, held.minutes)
  }

  for i, paid in day.runs {
    for origin in origins[i] {
      charge(edit caused, day, paid.run.train, origin.train, origin.minutes)
    }
  }

  Set.of(day.entries.map(entry => entry.company)).keys().map(company => Totals {
    company,
    fares: day.total_for(company, paid => paid.takings.fares),
    refunds: day.total_for(company, paid => paid.takings.refunds),
    costs: day.total_for(company, paid => paid.takings.costs),
    profit: day.profit_of(company),
    minutes_late: day.total_for(company, paid => paid.run.minutes_late()),
    minutes_inflicted: inflicted.get(company) else 0,
    minutes_caused: caused.get(company) else 0,
  })
}

// Counts the minutes that one train lost to another against the other's company, if it's a rival.
fn charge(edit by_company: Map<Text, Int>, day: Report, train: Int, by: Int, minutes: Int) {
  company = day.entry(by).company
  if company != day.entry(train).company { by_company.get_or_insert(company, 0) += minutes }
}
