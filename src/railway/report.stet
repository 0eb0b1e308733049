// The record of one day: what ran, what it earned, and who held up whom. It keeps its own copy of
// the names, so that it still reads the same after a train is sold or an owner leaves.
import ./compensation { Payment }
import ./dispatch { Run, Service }
import ./earnings { Takings }
import ./line { Line }
import ./orders { Orders, Percent }
import ./origins { Origin }
import ./stock { Stock }
import ./timetable { Timetable }

pub data Entry { train: Int, name: Text, company: Text, stock: Stock }

pub data PaidRun { run: Run, takings: Takings }

pub data Report {
  day: Int,
  place_names: List<Text>,
  entries: List<Entry>,
  runs: List<PaidRun>,
  compensation: List<Payment> = [],
}

pub fn Report.new(places: Line, trains: [(Entry, Timetable)], given: Orders, day: Int) -> Report {
  // Its runs are the dispatcher's, so all that's proved of those is true of a report.
  claim result.day == day
  claim result.runs.map(paid => paid.run)
    == dispatch.run_day(places, services_of(trains), given, day)

  // Compensation goes from one of its companies to another, and none gets more than it refunded.
  claim result.entries == trains.map(((entry, _)) => entry)
  claim every payment in result.compensation { result.is_between_rivals(payment) }
  claim every company: Text {
    compensation.income(company, result.compensation) <= result.refunds_of(company, result.runs)
  }

  entries = trains.map(((entry, _)) => entry)
  runs = dispatch.run_day(places, services_of(trains), given, day)
  takings = earnings.takings(places, runs, train => find_entry(entries, train).stock)
  var report = Report {
    day,
    place_names: places.map(place => Text(place.name)),
    entries,
    runs: List.filled_by(runs.size, i => PaidRun { run: runs[i], takings: takings[i] }),
  }

  report.compensation = compensation.add_up(report.payments(given.compensation_percent))
  report
}

// What each run's owner is due for it, from each rival.
fn Report.payments(self, percent: Percent) -> List<Payment> {
  proved require every paid in @runs { paid.run.is_accounted_for() }
  claim every payment in result { @is_between_rivals(payment) }
  claim every company: Text {
    compensation.income(company, result) <= @refunds_of(company, @runs)
  }

  found = @origins()
  var all = List<Payment>()
  for i, paid in @runs { all.append(@payments_for(paid, found[i], percent)) }
  all
}

fn Report.payments_for(self, paid: PaidRun, found: [Origin], percent: Percent) -> List<Payment> {
  proved require paid.run.is_accounted_for()
  proved require origins.cover(found, paid.run.delays.sum(delay => delay.until - delay.from))
  claim every payment in result {
    @is_between_rivals(payment) and @company_of(paid.run.train) == payment.to
  }

  claim result.sum(payment => payment.crowns) <= paid.takings.refunds and paid.takings.refunds >= 0

  PaidRun { run, takings } = paid
  (owner, caused) = (@entry(run.train).company, @caused_by_rivals(run, found))
  compensation.for_run(owner, takings.refunds, run.minutes_late(), caused, percent)
}

spec fn Report.company_of(self, train: Int) -> Text? {
  @entries.first_where(entry => entry.train == train)?.company
}

pub spec fn Report.has_company(self, company: Text) -> Bool {
  any entry in @entries { entry.company == company }
}

pub spec fn Report.is_between_rivals(self, payment: Payment) -> Bool {
  payment.from != payment.to and @has_company(payment.from) and @has_company(payment.to)
}

// What a company's runs made before compensation.
pub spec fn Report.takings_of(self, company: Text) -> Int {
  @runs.sum(paid => {
    Takings { fares, refunds, costs, carried: _ } = paid.takings
    if @company_of(paid.run.train) == company { fares - refunds - costs } else { 0 }
  })
}

spec fn Report.refunds_of(self, company: Text, runs: [PaidRun]) -> Int {
  runs.sum(paid => if @company_of(paid.run.train) == company { paid.takings.refunds } else { 0 })
}

fn services_of(trains: [(Entry, Timetable)]) -> List<Service> {
  trains.map(((entry, timetable)) => Service { train: entry.train, stock: entry.stock, timetable })
}

pub fn Report.entry(self, train: Int) -> read Entry { find_entry(@entries, train) }

fn find_entry(entries: [Entry], train: Int) -> read Entry {
  entries.first_where(entry => entry.train == train) else panic("every train that ran has an entry")
}

// Where the delay of each of its runs began.
pub fn Report.origins(self) -> List<List<Origin>> {
  claim result.size == @runs.size
  claim every i, paid in @runs {
    origins.cover(result[i], paid.run.delays.sum(delay => delay.until - delay.from))
  }

  origins.of_runs(@runs.map(paid => paid.run))
}

// The minutes of a run's delay that began with the trains of each of its owner's rivals.
pub fn Report.caused_by_rivals(self, run: Run, found: [Origin]) -> Map<Text, Int> {
  proved require every origin in found { origin.minutes > 0 }
  claim result.values().sum() <= found.sum(origin => origin.minutes)
  claim every company, minutes in result {
    minutes > 0 and @has_company(company) and @company_of(run.train) != company
  }

  var caused = Map<Text, Int>()
  for done, origin in found {
    invariant caused.values().sum() <= found[..done].sum(it => it.minutes)

    company = @entry(origin.train).company
    if company != @entry(run.train).company { caused.get_or_insert(company, 0) += origin.minutes }
  }

  caused
}

// Adds something up over the runs of one company's trains.
pub fn Report.total_for(self, company: Str, amount: fn(PaidRun) -> Int) -> Int {
  @runs.sum(paid => if @entry(paid.run.train).company == company { amount(paid) } else { 0 })
}

pub fn Report.profit_of(self, company: Str) -> Int {
  claim result
    == @takings_of(company)
      + compensation.income(company, @compensation)
      - compensation.outlay(company, @compensation)

  @total_for(company, paid => paid.takings.profit())
    + compensation.received_by(company, @compensation)
    - compensation.paid_by(company, @compensation)
}

// Over the whole day, `train` lost this many minutes to the train `by`.
pub data HoldUp { train: Int, by: Int, minutes: Int }

// The longest come first.
pub fn Report.hold_ups(self) -> List<HoldUp> {
  var totals = Map<(Int, Int), Int>()
  for paid in @runs {
    for delay in paid.run.delays {
      if delay.cause.blamed_train() is some(by) {
        totals.get_or_insert((paid.run.train, by), 0) += delay.minutes()
      }
    }
  }

  totals
    .map(((train, by), minutes) => HoldUp { train, by, minutes })
    .sorted_by(held => -held.minutes)
}
