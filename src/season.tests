// Nights and trials of generated games.
import random
import server/saved_state
import ./railway/dispatch { Service }
import ./railway/orders { Percent }
import ./railway/random_days
import ./sample_games { busy_game }
import ./state { state_with }

test "a night leaves the owners with as much between them as it would with no compensation" (
  seed: u64,
  percent: Percent,
) {
  var without = busy_game(seed), game = copy without
  game.orders.compensation_percent = percent
  before = state_with(game)
  var after = copy before, tx = saved_state.fake_tx("", game.season.next_night)
  after.run_night(edit tx, "g")
  saved_state.run_rules(before, after, edit tx)
  expect tx.broken_rule is none

  _ = without.run_night()
  expect after.game_for("ann", "g").owners.sum(owner => owner.cash)
    == without.owners.sum(owner => owner.cash)
}

// The place and the minutes of each run's breakdown, by its train and which of its runs it is. It
// leaves out canceled runs, which never get the chance.
fn breakdowns_in(report: Report) -> Map<(Int, Int), List<(Int, Int)>> {
  var found = Map<(Int, Int), List<(Int, Int)>>()
  for train, runs in report.runs.map(paid => paid.run).group_by(run => run.train) {
    for nth, run in runs {
      if run.is_canceled() { continue }
      found[(train, nth)] = run.delays
        .filter(delay => delay.cause is :breakdown)
        .map(delay => (delay.place, delay.minutes()))
    }
  }

  found
}

test "in a trial, each run keeps its breakdown when times, stops and the other trains change" (
  seed: u64,
  trial: Trial,
) {
  var rng = random.new(seed), game = busy_game(seed)
  game.orders.breakdown_percent = 50
  before = breakdowns_in(game.trial(trial))

  for edit owner in game.owners {
    owner.trains.retain(_ => rng.chance(0.7))
    for edit train in owner.trains {
      plan = random_days.random_service(edit rng, game.places, train.number, rng.below(900), 5)
      train.stock = plan.stock  // The new times are only sure to suit this.
      train.timetable.departures = plan.timetable.departures
    }
  }

  Service { train, stock, timetable } = random_days.random_service(edit rng, game.places, 99, 0, 5)
  game.owners[0].trains.insert(0, Train { number: train, name: "Tub", stock, timetable })
  for run, breakdowns in breakdowns_in(game.trial(trial)) {
    if before.get(run) is some(earlier) { expect breakdowns == earlier }
  }
}
