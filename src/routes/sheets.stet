// A day's report and the season's accounts as owners are shown them, with names for numbers and
// clock times for minutes.
import json { Json }
import /src/game { Game }
import /src/railway/compensation { Payment }
import /src/railway/journal { Cause, Delay }
import /src/railway/origins { Origin }
import /src/railway/report { PaidRun, Report }
import /src/railway/timetable { clock }
import /src/railway/totals { Totals, CompanyTotals }

pub data Sheet {
  day: Int,
  companies: List<CompanyView>,
  compensation: List<PaymentView>,
  hold_ups: List<HoldUpView>,
  runs: List<RunView>,
}

pub Sheet is Json

pub data SeasonAccountsView is Json {
  days_run: Int,
  companies: List<CompanyView>,
  compensation: List<PaymentView>,
}

data CompanyView {
  company: Text,
  fares: Int,
  refunds: Int,
  costs: Int,
  compensation_paid: Int,
  compensation_received: Int,
  profit: Int,
  minutes_late: Int,
  minutes_inflicted: Int,
  minutes_caused: Int,
}

data PaymentView { from: Text, to: Text, crowns: Int }

data HoldUpView { train: Int, by: Int, minutes: Int, account: Text }

data RunView {
  train: Int,
  name: Text,
  company: Text,
  is_canceled: Bool,
  minutes_late: Int,
  carried: Int,
  fares: Int,
  refunds: Int,
  costs: Int,
  delays: List<DelayView>,
  origins: List<OriginView>,
  times: List<TimeView>,
}

data OriginView { train: Int, minutes: Int }

data DelayView { at: Text, minutes: Int, place: Text, cause: Text, by: Int?, account: Text }
DelayView is Json { writes_null = true }

// A canceled run has no actual times.
data TimeView {
  place: Text,
  booked_arrival: Text,
  booked_departure: Text,
  arrival: Text?,
  departure: Text?,
}

TimeView is Json { writes_null = true }

pub fn of_report(day: Report) -> Sheet {
  origins = day.origins()
  Sheet {
    day: day.day,
    companies: totals.of_day(day).companies.map(company => of_company(company)),
    compensation: day.compensation.map(payment => of_payment(payment)),
    hold_ups: day.hold_ups().map(held => HoldUpView {
      train: held.train,
      by: held.by,
      minutes: held.minutes,
      account: "{title(day, held.by)} held up {title(day, held.train)} for {held.minutes.with_noun("minute", "minutes")}.",
    }),
    runs: List.filled_by(day.runs.size, i => of_run(day, day.runs[i], origins[i])),
  }
}

pub fn of_season_accounts(game: Game, accounts: Totals) -> SeasonAccountsView {
  SeasonAccountsView {
    days_run: game.season.days_run,
    companies: accounts.companies.map(company => of_company(company)),
    compensation: accounts.compensation.map(payment => of_payment(payment)),
  }
}

fn of_company(sums: CompanyTotals) -> CompanyView {
  CompanyView {
    company: sums.company,
    fares: sums.fares,
    refunds: sums.refunds,
    costs: sums.costs,
    compensation_paid: sums.compensation_paid,
    compensation_received: sums.compensation_received,
    profit: sums.profit,
    minutes_late: sums.minutes_late,
    minutes_inflicted: sums.minutes_inflicted,
    minutes_caused: sums.minutes_caused,
  }
}

fn of_payment(payment: Payment) -> PaymentView {
  PaymentView { from: payment.from, to: payment.to, crowns: payment.crowns }
}

fn title(day: Report, train: Int) -> Text { "No. {train} {day.entry(train).name}" }

fn of_run(day: Report, paid: PaidRun, origins: [Origin]) -> RunView {
  PaidRun { run, takings } = paid
  times = List.filled_by(run.booked.size, i => {
    actual = if run.is_canceled() { none } else { some(run.actual[i]) }
    TimeView {
      place: day.place_names[run.booked[i].place],
      booked_arrival: clock(run.booked[i].arrives),
      booked_departure: clock(run.booked[i].departs),
      arrival: actual.map(call => clock(call.arrives)),
      departure: actual.map(call => clock(call.departs)),
    }
  })

  RunView {
    train: run.train,
    name: day.entry(run.train).name,
    company: day.entry(run.train).company,
    is_canceled: run.is_canceled(),
    minutes_late: run.minutes_late(),
    carried: takings.carried,
    fares: takings.fares,
    refunds: takings.refunds,
    costs: takings.costs,
    delays: run.delays.map(delay => of_delay(day, delay)),
    origins: origins.map(origin => OriginView { train: origin.train, minutes: origin.minutes }),
    times,
  }
}

fn of_delay(day: Report, delay: Delay) -> DelayView {
  place = day.place_names[delay.place]
  (cause, account) = explain(day, delay.cause, place)
  DelayView {
    at: clock(delay.from),
    minutes: delay.minutes(),
    place,
    cause,
    by: delay.cause.blamed_train(),
    account,
  }
}

// Returns a code for programs, and a sentence for people.
fn explain(day: Report, cause: Cause, place: Str) -> (Text, Text) {
  match cause {
    :breakdown => ("breakdown", "Broke down after leaving {place}.")
    :previous_run => ("previous_run", "Wasn't ready at {place}, since its last run was late.")
    :single_track(by) =>
      ("single_track", "Held at {place} while {title(day, by)} had the single track.")
    :no_room(by) =>
      ("no_room", "Held at {place} while {title(day, by)} had the track that it needed ahead.")
    :would_lock(by) => (
      "would_lock",
      "Held at {place}, since joining {title(day, by)} could have locked up the line.",
    )
    :gave_way(by) => ("gave_way", "Held at {place} to give way to {title(day, by)}.")
  }
}
