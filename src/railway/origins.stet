// Traces each minute of delay back to the train that it began with. This only needs a day's runs,
// so origins aren't stored, and the reports that are older than this module have them too.
import ./dispatch { Run }
import ./journal { Delay }

// Some minutes of one run's delay, which all began with this train.
pub data Origin { train: Int, minutes: Int }

// Returns each run's origins, with the most minutes first. A train's runs have to be in the order
// that it made them.
pub fn of_runs(runs: [Run]) -> List<List<Origin>> {
  holds = Holds.new(runs)
  var latest = Map<Int, List<Origin>>()  // The trail of each train's latest run.
  var all = List<List<Origin>>()
  for run in runs {
    edit trail = latest.get_or_insert(run.train, [])
    trail = trail_of(run, trail, holds)
    all.push(add_up(trail))
  }

  all
}

// The origins of a run's minutes, in the order that it lost them.
fn trail_of(run: Run, previous: [Origin], holds: Holds) -> List<Origin> {
  var trail = List<Origin>()
  for delay in run.delays {
    trail.append(match delay.cause {
      :breakdown => [Origin { train: run.train, minutes: delay.minutes() }]
      :gave_way(train) => [Origin { train, minutes: delay.minutes() }]
      :single_track(by) | :no_room(by) | :would_lock(by) => holds.trail_behind(by, delay)
      :previous_run => first_minutes(previous, delay.minutes())
    })
  }

  trail
}

fn first_minutes(trail: [Origin], minutes: Int) -> List<Origin> {
  var first = List<Origin>(), left = minutes
  for origin in trail {
    if left == 0 { break }
    taken = min(origin.minutes, left)
    first.push(Origin { train: origin.train, minutes: taken })
    left -= taken
  }

  if left != 0 {
    panic("a timetable leaves time to turn round, so the run before was as late")
  }

  first
}

fn add_up(trail: [Origin]) -> List<Origin> {
  var totals = Map<Int, Int>()
  for origin in trail { totals.get_or_insert(origin.train, 0) += origin.minutes }
  totals
    .map((train, minutes) => Origin { train, minutes })
    .sorted_by(origin => (-origin.minutes, origin.train))
}

// The delays in which each train was held for another, in order. They leave out `previous_run`,
// whose minutes go by while the train is still on its run before.
type Holds { by_train: Map<Int, List<Delay>> }

fn Holds.new(runs: [Run]) -> Holds {
  var by_train = Map<Int, List<Delay>>()
  for run in runs {
    held = run.delays.filter(delay => delay.cause.blamed_train() is not none)
    by_train.get_or_insert(run.train, []).append(held)
  }

  Holds { by_train }
}

fn Holds.at(self, train: Int, minute: Int) -> Delay? {
  delays = try @by_train.get(train)
  delay = try delays.get(delays.partition_point(delay => delay.until <= minute))
  if delay.from <= minute { delay } else { none }
}

// The origins of a delay in which the train `by` was in the way.
fn Holds.trail_behind(self, by: Int, delay: Delay) -> List<Origin> {
  var trail = List<Origin>()
  for minute in delay.from..delay.until {
    train = @origin_behind(by, minute)
    if trail.last()?.train == train {
      trail[trail.size - 1].minutes += 1
    } else {
      trail.push(Origin { train, minutes: 1 })
    }
  }

  trail
}

// Follows a queue of trains to its head. A ring of trains that were each in the next one's way
// would be a locked line, so the queue has each train at most once.
fn Holds.origin_behind(self, by: Int, minute: Int) -> Int {
  var train = by
  for _ in 0..@by_train.size {
    match @at(train, minute)?.cause {
      some(:single_track(next) | :no_room(next) | :would_lock(next)) => train = next
      some(:gave_way(first)) => return first
      some(:breakdown | :previous_run) | none => return train
    }
  }

  panic("the signals never let trains wait for each other in a ring")
}
