// The days of a game. One is dispatched each night, until the season is over.
part of game

pub type SeasonDays = Int where 1 <= it <= 365

pub data Season { days: SeasonDays, days_run: Int = 0, next_night: Moment }
  where 0 <= days_run <= days

// A season whose first night is the next time that it's `hour` o'clock in UTC.
pub fn Season.new(days: SeasonDays, hour: time.Hour, now: Moment) -> Season {
  today = time.date(now).start_of_day() + 1h * hour
  Season { days, next_night: if today > now { today } else { today + 24h } }
}

pub fn Season.is_over(self) -> Bool { @days_run == @days }

pub fn Season.due(self) -> Moment? {
  if @is_over() { none } else { @next_night }
}

fn Game.check_playing(self) {
  if @season.is_over() {
    fail error.conflict("The season is over.", code: "season_over")
  }
}

// The next night follows from this one and not from the clock, so none is skipped after an outage.
pub fn Game.run_night(edit self) -> Report {
  claim @has_run_day(old self, result) and @season.next_night == (old @season).next_night + 24h

  @season.next_night += 24h
  @run_day()
}

// Runs the day at once if every owner is now ready for it. They name the day, so that a late or
// repeated request can't run the one after.
pub fn Game.set_ready(edit self, member: Str, day: Int, is_ready: Bool) -> Report? {
  spec was = old self
  claim if fails { identical(self, was) }
  claim @season.next_night == was.season.next_night

  // The day that's run is the one that was named, and it's run just when everyone has asked for it.
  claim if succeeds {
    seat = was.seat_of(member)
    (result is not none)
      == (is_ready and every other, owner in was.owners { other == seat or owner.is_ready })
  }

  claim if succeeds and result is some(report) { report.day == day and @has_run_day(was, report) }
  claim if succeeds and result is none {
    seat = was.seat_of(member)
    identical(self, Game {
      ..was,
      owners: was.owners.with_item_at(seat, Owner { ..was.owners[seat], is_ready }),
    })
  }

  @check_playing()
  next = @season.days_run + 1
  if day != next {
    fail error.conflict("The next day is {next}.", code: "other_day")
  }

  @owners[@seat_of(member)].is_ready = is_ready
  if @owners.all(owner => owner.is_ready) { @run_day() } else { none }
}

// Owners are ready for the plans that they saw, so a move that sets any of those asks them again.
fn Game.lapse_readiness(edit self) {
  claim identical(self, Game { ..old self, owners: @owners })
  claim identical(@owners, (old @owners).map(owner => Owner { ..owner, is_ready: false }))

  for edit owner in @owners { owner.is_ready = false }
}

pub fn Game.is_nobody_ready(self) -> Bool { @owners.all(owner => not owner.is_ready) }

fn Game.run_day(edit self) -> Report {
  require not @season.is_over()
  claim @has_run_day(old self, result) and @season.next_night == (old @season).next_night

  // Between them, the owners gain just what their runs made, whatever compensation was paid.
  claim if fair_play.is_well_formed(old self) {
    @owners.sum(owner => owner.cash)
      == (old @owners).sum(owner => owner.cash + result.takings_of(owner.company))
  }

  report = @next_report(@orders)
  spec was = self
  for edit owner in @owners {
    owner.cash += report.profit_of(owner.company)
    owner.is_ready = false
  }

  proof if fair_play.is_well_formed(was) { compensation_cancels_out(was.owners, @owners, report) }
  @season.days_run += 1
  if @season.is_over() { @kept_standings = rank(@owners) }
  report
}

// Each payment is taken from one owner and given to one, so it drops out of the sum of their cash.
proof fn compensation_cancels_out(before: [Owner], after: [Owner], report: Report) {
  spec payments = report.compensation

  require every later in 0..before.size {
    every earlier in 0..later { before[earlier].company != before[later].company }
  }

  require every payment in payments {
    has_company(before, payment.from) and has_company(before, payment.to)
  }

  require after.size == before.size and every seat, owner in before {
    after[seat].cash
      == owner.cash
        + report.takings_of(owner.company)
        + income(owner.company, payments)
        - outlay(owner.company, payments)
  }

  claim after.sum(owner => owner.cash)
    == before.sum(owner => owner.cash + report.takings_of(owner.company))

  companies = before.map(owner => Text(owner.company))
  compensation.only_moves_money(companies, payments)
  prove before.sum(owner => income(owner.company, payments))
    == before.sum(owner => outlay(owner.company, payments))
  prove every n in 0..=before.size {
    after[..n].sum(owner => owner.cash) + before[..n].sum(owner => outlay(owner.company, payments))
      == before[..n].sum(owner => owner.cash + report.takings_of(owner.company))
        + before[..n].sum(owner => income(owner.company, payments))
  }
}

spec fn has_company(owners: [Owner], company: Text) -> Bool {
  any owner in owners { owner.company == company }
}

// Whether this is `was` a day later, with every owner paid their profit in that day's report.
// If it was the last day, they're ranked as it left them.
spec fn Game.has_run_day(self, was: Game, report: Report) -> Bool {
  identical(self, Game { ..was, season: @season, owners: @owners, kept_standings: @kept_standings })
    and @kept_standings
      == (if @season.is_over() { some(rank(@owners)) } else { was.kept_standings })
    and @season.days == was.season.days
    and @season.days_run == was.season.days_run + 1
    and report.day == @season.days_run
    and @owners.size == was.owners.size
    and every seat, owner in @owners {
      earlier = was.owners[seat]
      identical(owner, Owner { ..earlier, cash: owner.cash, is_ready: false })
        and owner.cash == earlier.cash + report.profit_of(earlier.company)
    }
}

// How the next day would go if nothing broke down and nobody changed their plans.
pub fn Game.forecast(self) -> Report {
  @check_playing()
  @next_report(Orders { ..@orders, breakdown_percent: 0, seed: 0 })
}

// How the next day would go with one trial's breakdowns, if nobody changed their plans.
pub fn Game.trial(self, trial: Trial) -> Report {
  claim fails == @season.is_over()

  @check_playing()
  @next_report(Orders { ..@orders, seed: orders.trial_seed(trial) })
}

// Proves that a trial is the very report that the night would pay, if the host had chosen its seed.
// Nothing calls this.
pub fn trial_is_a_real_day(game: Game, trial: Trial) -> ProofOnly<Bool> {
  claim if not game.season.is_over() { succeeds and result }

  tried = game.trial(trial)
  var real = copy game
  real.orders.seed = orders.trial_seed(trial)
  night = real.run_night()
  proof_only(identical(tried, night))
}

fn Game.next_report(self, given: Orders) -> Report {
  claim every payment in result.compensation {
    has_company(@owners, payment.from) and has_company(@owners, payment.to)
  }

  trains = @owners.flat_map(owner => owner.trains.map(train => {
    entry = Entry {
      train: train.number,
      name: train.name,
      company: owner.company,
      stock: train.stock,
    }

    (entry, train.timetable)
  }))

  Report.new(@places, trains, given, @season.days_run + 1)
}
