// The terms of what `run_day` claims. They speak only of the line and of the times and delays that
// owners are shown, and not of the signals.
part of dispatch

spec fn Service.has_its_runs(self, runs: [Run]) -> Bool {
  every departure in @timetable.departures {
    any run in runs {
      run.train == @train and run.booked.first()?.departs == departure.at
    }
  }
}

// Whether a place is a yard, or has a siding that's long enough for the train of this run.
spec fn Run.fits_at(self, place: Int, places: Line, services: [Service]) -> Bool {
  place == 0 or place == places.size - 1 or any service in services {
    service.train == @train
      and places.get(place) is some(here)
      and here.siding >= service.stock.metres()
  }
}

// Whether its times put it on the single track between the place `leg` and the one above it. A
// train that stands where it doesn't fit is on the track to each side.
spec fn Run.is_on(self, leg: Int, minute: Int, places: Line, services: [Service]) -> Bool {
  any i in 1..@actual.size {
    (left, call) = (@actual[i - 1], @actual[i])
    is_running = left.departs <= minute < call.arrives and leg == min(left.place, call.place)
    overhangs = call.arrives <= minute < call.departs
      and not @fits_at(call.place, places, services)
      and call.place - 1 <= leg <= call.place
    is_running or overhangs
  }
}

spec fn Run.stands_at(self, place: Int, minute: Int) -> Bool {
  any i in 1..@actual.size {
    @actual[i].place == place and @actual[i].arrives <= minute < @actual[i].departs
  }
}

// Whether there's nowhere to pass between these two legs.
spec fn is_one_stretch(places: Line, leg: Int, other: Int) -> Bool {
  every place in min(leg, other) + 1..max(leg, other) + 1 { places.get(place)?.siding == 0 }
}

spec fn never_share_a_stretch(a: Run, b: Run, places: Line, services: [Service]) -> Bool {
  every minute: Int {
    every leg: Int {
      every other: Int {
        if a.is_on(leg, minute, places, services) and b.is_on(other, minute, places, services) {
          a.train == b.train or not is_one_stretch(places, leg, other)
        }
      }
    }
  }
}

spec fn never_crowd_a_place(a: Run, b: Run, c: Run, places: Line) -> Bool {
  every minute: Int {
    every place in 1..places.size - 1 {
      if a.stands_at(place, minute) and b.stands_at(place, minute) and c.stands_at(place, minute) {
        a.train == b.train or b.train == c.train or a.train == c.train
      }
    }
  }
}

// Either it was still in its yard at midnight, or it left before then and got to the other end.
spec fn Run.is_seen_through(self, place_count: Int) -> Bool {
  @booked.size == place_count
    and place_count >= 2
    and (if @actual.size == 1 {
      @actual[0].departs == midnight
    } else {
      @actual.size == place_count and 0 <= @actual[0].departs < midnight
    })
    and (every i, call in @actual {
      call.place == if @heading is :up { i } else { place_count - 1 - i }
    })
    and every i in 1..@actual.size {
      0 <= @actual[i - 1].departs < @actual[i].arrives <= @actual[i].departs
    }
}

// Each minute that it waited is in a delay at that place, no minute is in two delays, and they add
// up to how late it was.
pub spec fn Run.is_accounted_for(self) -> Bool {
  1 <= @actual.size <= @booked.size
    and journal.has_cause_for_each_wait(@booked, @actual, @delays)
    and (every delay in @delays { delay.from < delay.until })
    and (every later in 0..@delays.size {
      every earlier in 0..later { @delays[earlier].until <= @delays[later].from }
    })
    and @actual[@actual.size - 1].departs
      == @booked[@actual.size - 1].departs + @delays.sum(delay => delay.until - delay.from)
}

spec fn Run.waits_where_it_fits(self, places: Line, services: [Service]) -> Bool {
  every i, call in @actual {
    if was_held(@booked, @actual, i) { @fits_at(call.place, places, services) }
  }
}

// Whether it stood at the place of its `i`th call for longer than it was booked to.
spec fn was_held(booked: [Call], actual: [Call], i: Int) -> Bool {
  0 <= i < actual.size <= booked.size and actual[i].departs > journal.due_out(booked, actual, i)
}
