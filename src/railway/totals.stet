// What a day came to for each company.
import ./compensation
import ./report { Report }

pub data Totals {
  company: Text,
  fares: Int,
  refunds: Int,
  costs: Int,
  compensation_paid: Int,
  compensation_received: Int,
  profit: Int,
  minutes_late: Int,
  minutes_inflicted: Int,  // The minutes of its rivals' delay that its trains were blamed for.
  minutes_caused: Int,     // Those that began with its trains.
}

// The companies are in the report's order.
pub fn of_day(day: Report) -> List<Totals> {
  (hold_ups, origins) = (day.hold_ups(), day.origins())
  caused = List.filled_by(day.runs.size, i => day.caused_by_rivals(day.runs[i].run, origins[i]))
  Set.of(day.entries.map(entry => entry.company)).keys().map(company => Totals {
    company,
    fares: day.total_for(company, paid => paid.takings.fares),
    refunds: day.total_for(company, paid => paid.takings.refunds),
    costs: day.total_for(company, paid => paid.takings.costs),
    compensation_paid: compensation.paid_by(company, day.compensation),
    compensation_received: compensation.received_by(company, day.compensation),
    profit: day.profit_of(company),
    minutes_late: day.total_for(company, paid => paid.run.minutes_late()),
    minutes_inflicted: hold_ups
      .filter(
        held => day.entry(held.by).company == company and day.entry(held.train).company != company
      )
      .sum(held => held.minutes),
    minutes_caused: caused.sum(of_run => of_run.get(company) else 0),
  })
}
