// Checks that a train that has been held for half an hour isn't overtaken. It reads only the times,
// and never asks why a train was held, so it doesn't share a mistake in the rules of priority as
// blame.tests would.
import ./dispatch { Run }
import ./orders
import ./random_days { Day }
import ./spans { Span, fits, route_from }

// A run's wait at a place that fits it, and the route that it was given at `until`.
data Wait { run: Int, call: Int, since: Int, until: Int, lot: u64, route: Span }

fn waits_in(day: Day, runs: [Run]) -> List<Wait> {
  var waits = List<Wait>()
  for i, run in runs {
    service = day.services.first_where(it => it.train == run.train) else panic("no such train")
    metres = 20 * (service.stock.wagons + 1)
    late_start = run.delays.filter(delay => delay.cause is :previous_run).sum(it => it.minutes())
    for call, at in run.actual.first_items(run.booked.size - 1) {
      if not fits(day.places, at.place, metres) { continue }
      stop = if call == 0 {
        late_start
      } else {
        run.booked[call].departs - run.booked[call].arrives
      }

      waits.push(Wait {
        run: i,
        call,
        since: at.arrives + stop,
        until: at.departs,
        lot: orders.lot(day.number, run.train),
        route: route_from(day.places, at.place, run.heading, metres),
      })
    }
  }

  waits
}

// Whether the train that was released after this wait was still on some of `track` at midnight.
fn Wait.keeps_until_midnight(self, track: Span, runs: [Run]) -> Bool {
  calls = runs[@run].actual
  for i in @call + 1..=@call + (@route.to - @route.from).abs() {
    cleared = if calls[i].place == @route.to { calls[i].arrives } else { calls[i].departs }
    leg = Span { from: calls[i - 1].place, to: calls[i].place }
    if cleared >= 1_440 and leg.overlaps(track) { return true }
  }

  false
}

pub fn expect_nobody_overtaken(day: Day, runs: [Run]) {
  waits = waits_in(day, runs)
  released = waits.filter(wait => not runs[wait.run].is_canceled())
  for held in waits.filter(wait => wait.until > wait.since + 30) {
    heading = runs[held.run].heading
    next_leg = Span { from: held.route.from, to: held.route.from + heading.step() }
    for passer in released {
      overtakes = held.since + 30 <= passer.until < held.until
        and runs[passer.run].heading == heading
        and passer.route.overlaps(next_leg)
      if not overtakes or (passer.since, passer.lot) < (held.since, held.lot) { continue }

      // That's only fair if a third train had already made sure that the run would be canceled.
      expect runs[held.run].is_canceled()
      expect released.any(third => {
        third != passer
          and third.until <= passer.until
          and third.keeps_until_midnight(held.route, runs)
      })
    }
  }
}
