// Traces each minute of delay back to the train that it began with. This only needs a day's runs,
// so origins aren't stored, and the reports that are older than this module have them too.
import ./dispatch { Run }
import ./journal { Delay }

// Some minutes of one run's delay, which all began with this train.
pub data Origin { train: Int, minutes: Int }

// Whether these origins share out exactly this many minutes, and each has some.
pub spec fn cover(origins: [Origin], minutes: Int) -> Bool {
  origins.sum(origin => origin.minutes) == minutes
    and every origin in origins { origin.minutes > 0 }
}

// Returns each run's origins, with the most minutes first. A train's runs have to be in the order
// that it made them.
pub fn of_runs(runs: [Run]) -> List<List<Origin>> {
  require every run in runs {
    every delay in run.delays { delay.from < delay.until }
  }

  claim result.size == runs.size
  claim every i, run in runs {
    cover(result[i], run.delays.sum(delay => delay.until - delay.from))
  }

  holds = Holds.new(runs)
  var latest = Map<Int, List<Origin>>()  // The trail of each train's latest run.
  var all = List<List<Origin>>()
  for done, run in runs {
    invariant all.size == done
    invariant every i in 0..done {
      cover(all[i], runs[i].delays.sum(delay => delay.until - delay.from))
    }

    invariant every _, trail in latest {
      every origin in trail { origin.minutes > 0 }
    }

    edit trail = latest.get_or_insert(run.train, [])
    trail = trail_of(run, trail, holds)
    all.push(add_up(trail))
  }

  all
}

// The origins of a run's minutes, in the order that it lost them.
fn trail_of(run: Run, previous: [Origin], holds: Holds) -> List<Origin> {
  proved require every delay in run.delays { delay.from < delay.until }
  proved require every origin in previous { origin.minutes > 0 }
  claim cover(result, run.delays.sum(delay => delay.until - delay.from))

  var trail = List<Origin>()
  for done, delay in run.delays {
    invariant cover(trail, run.delays[..done].sum(it => it.until - it.from))

    trail.append(match delay.cause {
      :breakdown => [Origin { train: run.train, minutes: delay.minutes() }]
      :gave_way(train) => [Origin { train, minutes: delay.minutes() }]
      :single_track(by) | :no_room(by) | :would_lock(by) => holds.trail_behind(by, delay)
      :previous_run => first_minutes(previous, delay.minutes())
    })
  }

  trail
}

fn first_minutes(trail: [Origin], minutes: Int) -> List<Origin> {
  proved require minutes > 0 and every origin in trail { origin.minutes > 0 }
  claim cover(result, minutes)

  var first = List<Origin>(), left = minutes
  for origin in trail {
    if left == 0 { break }
    taken = min(origin.minutes, left)
    first.push(Origin { train: origin.train, minutes: taken })
    left -= taken
  }

  if left != 0 {
    panic("a timetable leaves time to turn round, so the run before was as late")
  }

  first
}

fn add_up(trail: [Origin]) -> List<Origin> {
  proved require every origin in trail { origin.minutes > 0 }
  claim cover(result, trail.sum(origin => origin.minutes))

  var totals = Map<Int, Int>()
  for done, origin in trail {
    invariant totals.values().sum() == trail[..done].sum(it => it.minutes)
    invariant every _, minutes in totals { minutes > 0 }

    totals.get_or_insert(origin.train, 0) += origin.minutes
  }

  origins = totals.map((train, minutes) => Origin { train, minutes })
  prove origins.map(origin => origin.minutes) == totals.values()
  prove cover(origins, totals.values().sum())
  origins.sorted_by(origin => (-origin.minutes, origin.train))
}

// The delays in which each train was held for another, in order. They leave out `previous_run`,
// whose minutes go by while the train is still on its run before.
type Holds { by_train: Map<Int, List<Delay>> }

fn Holds.new(runs: [Run]) -> Holds {
  var by_train = Map<Int, List<Delay>>()
  for run in runs {
    held = run.delays.filter(delay => delay.cause.blamed_train() is not none)
    by_train.get_or_insert(run.train, []).append(held)
  }

  Holds { by_train }
}

// The hold that a train is in at this minute, or else its next.
fn Holds.next(self, train: Int, minute: Int) -> Delay? {
  claim if result is some(hold) { minute < hold.until }

  delays = try @by_train.get(train)
  delays.get(delays.partition_point(delay => delay.until <= minute))
}

// The origins of a delay in which the train `by` was in the way.
fn Holds.trail_behind(self, by: Int, delay: Delay) -> List<Origin> {
  proved require delay.from < delay.until
  claim cover(result, delay.until - delay.from)

  var trail = List<Origin>(), minute = delay.from
  while minute < delay.until {
    origin = @head_of_queue(by, minute, delay.until)
    trail.push(origin)
    minute += origin.minutes
  }

  trail
}

// Follows a queue from the train `by` to its head at the minute `from`. The answer covers the
// minutes until the queue changes, or until `limit`. A ring of trains that were each in the next
// one's way would be a locked line, so a queue has each train at most once.
fn Holds.head_of_queue(self, by: Int, from: Int, limit: Int) -> Origin {
  proved require from < limit
  claim 0 < result.minutes <= limit - from

  var train = by, until = limit
  for _ in 0..@by_train.size {
    hold = @next(train, from) else return Origin { train, minutes: until - from }
    if from < hold.from {
      return Origin { train, minutes: min(until, hold.from) - from }
    }

    until = min(until, hold.until)
    train = hold.cause.blamed_train() else panic("a hold names a train")
    if hold.cause is :gave_way(_) { return Origin { train, minutes: until - from } }
  }

  panic("the signals never let trains wait for each other in a ring")
}
