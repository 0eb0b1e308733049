// What a day, or several days, came to for each company.
import ./compensation { Payment }
import ./report { Report }

pub data CompanyTotals {
  company: Text,
  fares: Int,
  refunds: Int,
  costs: Int,
  compensation_paid: Int,
  compensation_received: Int,
  profit: Int,
  minutes_late: Int,
  minutes_inflicted: Int,  // The minutes of its rivals' delay that its trains were blamed for.
  minutes_caused: Int,     // Those that began with its trains.
}

fn CompanyTotals.plus(self, other: CompanyTotals) -> CompanyTotals {
  CompanyTotals {
    company: @company,
    fares: @fares + other.fares,
    refunds: @refunds + other.refunds,
    costs: @costs + other.costs,
    compensation_paid: @compensation_paid + other.compensation_paid,
    compensation_received: @compensation_received + other.compensation_received,
    profit: @profit + other.profit,
    minutes_late: @minutes_late + other.minutes_late,
    minutes_inflicted: @minutes_inflicted + other.minutes_inflicted,
    minutes_caused: @minutes_caused + other.minutes_caused,
  }
}

// One day's are saved with its report. Owners are shown the sum of those as the season's accounts.
pub data Totals { companies: List<CompanyTotals>, compensation: List<Payment> }

// The companies are in the report's order.
pub fn of_day(day: Report) -> Totals {
  (hold_ups, origins) = (day.hold_ups(), day.origins())
  caused = List.filled_by(day.runs.size, i => day.caused_by_rivals(day.runs[i].run, origins[i]))
  companies = Set.of(day.entries.map(entry => entry.company)).keys().map(company => CompanyTotals {
    company,
    fares: day.total_for(company, paid => paid.takings.fares),
    refunds: day.total_for(company, paid => paid.takings.refunds),
    costs: day.total_for(company, paid => paid.takings.costs),
    compensation_paid: compensation.paid_by(company, day.compensation),
    compensation_received: compensation.received_by(company, day.compensation),
    profit: day.profit_of(company),
    minutes_late: day.total_for(company, paid => paid.run.minutes_late()),
    minutes_inflicted: hold_ups
      .filter(
        held => day.entry(held.by).company == company and day.entry(held.train).company != company
      )
      .sum(held => held.minutes),
    minutes_caused: caused.sum(of_run => of_run.get(company) else 0),
  })

  Totals { companies, compensation: day.compensation }
}

// The companies with the most profit come first.
pub fn add_up(days: [Totals]) -> Totals {
  var by_name = Map<Text, CompanyTotals>()
  for day in days {
    for totals in day.companies {
      by_name[totals.company] =
        by_name.get(totals.company).map(earlier => earlier.plus(totals)) else totals
    }
  }

  Totals {
    companies: by_name.values().sorted_by(totals => (-totals.profit, totals.company[..])),
    compensation: compensation.add_up(days.flat_map(day => day.compensation)),
  }
}
