// Checks origins against a slow model, which takes the rules one minute at a time.
import ./journal { Cause }
import ./random_days { Day }

// The cause of a minute in which a train was held for another, if it was.
fn held_by(runs: [Run], train: Int, minute: Int) -> Cause? {
  for run in runs {
    if run.train != train { continue }
    for delay in run.delays {
      if delay.from <= minute < delay.until and delay.cause is not :breakdown | :previous_run {
        return delay.cause
      }
    }
  }

  none
}

fn origin_of_hold(runs: [Run], cause: Cause, minute: Int) -> Int {
  blamed = cause.blamed_train() else panic("a hold names a train")
  if cause is :gave_way(_) { return blamed }
  origin_of_hold(runs, held_by(runs, blamed, minute) else return blamed, minute)
}

// For each run, the origin of each minute that it lost.
pub fn origin_of_each_minute(runs: [Run]) -> List<List<Int>> {
  var all = List<List<Int>>()
  for i, run in runs {
    before = runs[..i].find_last_where(other => other.train == run.train)
    var own = List<Int>()
    for delay in run.delays {
      for minute in delay.from..delay.until {
        own.push(match delay.cause {
          :breakdown => run.train
          :previous_run => all[before else panic("it ran before")][minute - delay.from]
          else => origin_of_hold(runs, delay.cause, minute)
        })
      }
    }

    all.push(own)
  }

  all
}

fn expect_origins_of_model(day: Day) {
  runs = dispatch.run_day(day.places, day.services, day.given, day.number)
  (found, model) = (of_runs(runs), origin_of_each_minute(runs))
  expect found.size == runs.size
  for i, run in runs {
    expected = Set.of(model[i])
      .keys()
      .sorted()
      .map(train => Origin { train, minutes: model[i].count(origin => origin == train) })

    expect found[i] == expected.sorted_by(origin => -origin.minutes)
    expect found[i].sum(origin => origin.minutes) == run.minutes_late()
  }
}

test "each late minute of a generated day has the origin that the rules give it" (seed: u64) {
  expect_origins_of_model(random_days.small_day(seed))
}

test "so has each late minute of a day of any size" (seed: u64) {
  set_time_limit(3m)
  expect_origins_of_model(random_days.day_of_any_size(seed))
}
