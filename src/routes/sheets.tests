// What's proved and audited of a day's runs is only of use if owners are shown those same runs.
import /src/railway/orders { Orders, Percent }
import /src/railway/random_days
import /src/railway/report { Entry }

fn generated_report(seed: u64, percent: Percent = 100) -> Report {
  day = random_days.small_day(seed)
  trains = day.services.map(service => {
    (train, stock) = (service.train, service.stock)
    (Entry { train, name: "Tank", company: "Co {train % 3}", stock }, service.timetable)
  })

  given = Orders { ..day.given, compensation_percent: percent }
  Report.new(day.places, trains, given, day.number)
}

fn minute_of(time: Str) -> Int? {
  (hours, minutes) = time.cut(':')
  60 * (try hours.to_int()) + (try (try minutes).to_int())
}

fn cause_in(shown: DelayView) -> Cause? {
  match (shown.cause[..], shown.by) {
    ("breakdown", none) => :breakdown
    ("previous_run", none) => :previous_run
    ("single_track", some(by)) => :single_track(by)
    ("no_room", some(by)) => :no_room(by)
    ("would_lock", some(by)) => :would_lock(by)
    ("gave_way", some(by)) => :gave_way(by)
    else => none
  }
}

test "a sheet shows each run's own times, delays and causes" (seed: u64) {
  day = generated_report(seed)
  sheet = of_report(day)
  expect sheet.runs.map(shown => shown.train) == day.runs.map(paid => paid.run.train)
  for i, shown in sheet.runs {
    run = day.runs[i].run
    expect shown.times.size == run.booked.size and shown.delays.size == run.delays.size
    for j, time in shown.times {
      (booked, actual) = (run.booked[j], if run.actual.size > 1 { run.actual.get(j) } else { none })
      expect time.place == "Place {booked.place}"
      expect minute_of(time.booked_arrival) == booked.arrives
      expect minute_of(time.booked_departure) == booked.departs
      expect minute_of(time.arrival else "") == actual?.arrives
      expect minute_of(time.departure else "") == actual?.departs
    }

    for j, delay in shown.delays {
      Delay { from, until, place, cause } = run.delays[j]
      expect minute_of(delay.at) == from and delay.minutes == until - from
      expect delay.place == "Place {place}" and cause_in(delay) == cause
      expect delay.account.contains(if delay.by is some(by) { "No. {by} " } else { delay.place })
    }
  }
}

// The minutes that the runs which pass the first test lost to the trains which pass the second.
fn Sheet.minutes_lost(self, is_held: fn(RunView) -> Bool, is_blamed: fn(Int) -> Bool) -> Int {
  @runs.filter(run => is_held(run)).sum(run => {
    run.delays.sum(delay => if delay.by is some(by) and is_blamed(by) { delay.minutes } else { 0 })
  })
}

test "a sheet's totals add up to the runs and delays that it shows" (seed: u64) {
  sheet = of_report(generated_report(seed))
  expect sheet.hold_ups.sum(held => held.minutes) == sheet.minutes_lost(_ => true, _ => true)
  for held in sheet.hold_ups {
    expect held.minutes == sheet.minutes_lost(run => run.train == held.train, by => by == held.by)
  }

  for shown in sheet.companies {
    own = sheet.runs.filter(run => run.company == shown.company)
    expect shown.profit
      == own.sum(run => run.fares - run.refunds - run.costs)
        + shown.compensation_received
        - shown.compensation_paid
    expect shown.minutes_late == own.sum(run => run.delays.sum(delay => delay.minutes))
    expect shown.minutes_inflicted == sheet.minutes_lost(
      run => run.company != shown.company,
      by => "Co {by % 3}" == shown.company,
    )
  }
}

test "a sheet's origins add up to each run's delay, and to the minutes that were caused" (
  seed: u64,
) {
  sheet = of_report(generated_report(seed))
  for run in sheet.runs {
    expect run.origins.sum(origin => origin.minutes) == run.minutes_late
  }

  for shown in sheet.companies {
    expect shown.minutes_caused == sheet.runs
      .filter(run => run.company != shown.company)
      .sum(run => run.lost_to(shown.company))
  }
}

fn RunView.lost_to(self, company: Str) -> Int {
  @origins.filter(origin => "Co {origin.train % 3}" == company).sum(origin => origin.minutes)
}

test "a sheet's compensation follows from the refunds and origins that it shows" (
  seed: u64,
  percent: Percent,
) {
  sheet = of_report(generated_report(seed, percent))
  names = sheet.companies.map(shown => shown.company).sorted()
  var expected = List<PaymentView>()
  for from in names {
    for to in names.filter(name => name != from) {
      crowns = sheet.runs
        .filter(run => run.company == to and run.minutes_late > 0)
        .sum(run => run.refunds * percent * run.lost_to(from) / (100 * run.minutes_late))
      if crowns > 0 { expected.push(PaymentView { from, to, crowns }) }
    }
  }

  expect sheet.compensation == expected.sorted_by(payment => -payment.crowns)
  for shown in sheet.companies {
    expect shown.compensation_paid
      == expected.filter(it => it.from == shown.company).sum(it => it.crowns)
    expect shown.compensation_received
      == expected.filter(it => it.to == shown.company).sum(it => it.crowns)
  }
}

test "compensation changes no run, makes no money, and never pays for being late" (
  seed: u64,
  percent: Percent,
) {
  (sheet, without) =
    (of_report(generated_report(seed, percent)), of_report(generated_report(seed, 0)))
  expect sheet.runs == without.runs and sheet.hold_ups == without.hold_ups
  expect without.compensation.is_empty()
  expect sheet.companies.sum(shown => shown.profit) == without.companies.sum(shown => shown.profit)
  expect sheet.companies.all(shown => 0 <= shown.compensation_received <= shown.refunds)
}
