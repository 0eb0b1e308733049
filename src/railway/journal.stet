// The record of one run. A run's clock is kept here, and the only way to make it late is to say
// why, so no minute of delay can go without a cause or have two.
import ./timetable { Call }

// The cases that have a number name the train that was in the way.
pub type Cause =
  | breakdown
  | previous_run       // The train got back too late to turn round in time.
  | single_track(Int)  // The other train had the single track ahead.
  | no_room(Int)       // Both tracks were taken at a place ahead.
  | would_lock(Int)    // Joining the other train at the next place could have locked up the line.
  | gave_way(Int)      // The line was being kept for the other train, which came first.

pub fn Cause.blamed_train(self) -> Int? {
  match self {
    :breakdown | :previous_run => none
    :single_track(train) | :no_room(train) | :would_lock(train) | :gave_way(train) => train
  }
}

// The minutes from `from` up to `until`, which were lost at `place`. For a breakdown, that's the
// place that the train had just left.
pub data Delay { from: Int, until: Int, place: Int, cause: Cause }

pub fn Delay.minutes(self) -> Int { @until - @from }

// `actual` ends with the place that the train is at or is running toward, and has the earliest
// time that it can leave there.
pub type Journal {
  pub readonly booked: List<Call>,
  pub readonly actual: List<Call>,
  pub readonly delays: List<Delay> = [],
}
  claim 1 <= @actual.size <= @booked.size
  claim is_runnable(@booked)

  // The train calls where it's booked to, in order, and never cuts a stop short.
  claim every i, call in @actual {
    call.place == @booked[i].place and due_out(@booked, @actual, i) <= call.departs
  }
  claim every call in @actual { @booked[0].departs <= call.departs }
  claim @actual[0].arrives == @booked[0].arrives
  claim every i in 1..@actual.size {
    @actual[i - 1].departs < @actual[i].arrives <= @actual[i].departs
  }

  // Each minute that it stood somewhere for longer than it was booked to is in a delay there.
  claim has_cause_for_each_wait(@booked, @actual, @delays)
  claim every delay in @delays {
    delay.place == @actual[@actual.size - 1].place
      or delay.until < @actual[@actual.size - 1].arrives
  }

  // The delays add up to exactly how late the train is.
  claim @actual[@actual.size - 1].departs
    == @booked[@actual.size - 1].departs + @delays.sum(delay => delay.until - delay.from)

  // They're all in the run's past, and no minute is in two of them.
  claim every delay in @delays {
    @booked[0].departs <= delay.from < delay.until <= @actual[@actual.size - 1].departs
  }
  claim every later in 0..@delays.size {
    every earlier in 0..later { @delays[earlier].until <= @delays[later].from }
  }
  claim @booked[0].departs <= @actual[@actual.size - 1].departs

  // A run that has reached its last place arrived late by exactly its delays.
  claim if @actual.size == @booked.size {
    @actual[@actual.size - 1].arrives
      == @booked[@actual.size - 1].arrives + @delays.sum(delay => delay.until - delay.from)
  }

// When a train could have left the place of its `i`th call, given when it got there.
pub spec fn due_out(booked: [Call], actual: [Call], i: Int) -> Int {
  require 0 <= i < actual.size <= booked.size

  actual[i].arrives + booked[i].departs - booked[i].arrives
}

pub spec fn has_cause_for_each_wait(booked: [Call], actual: [Call], delays: [Delay]) -> Bool {
  actual.size <= booked.size and every i, call in actual {
    every minute in due_out(booked, actual, i)..call.departs {
      any delay in delays {
        delay.from <= minute < delay.until and delay.place == call.place
      }
    }
  }
}

fn is_runnable(calls: [Call]) -> Bool {
  if calls.size < 2 { return false }
  for i in 1..calls.size {
    if not (calls[i - 1].departs < calls[i].arrives <= calls[i].departs) { return false }
  }

  true
}

pub fn Journal.new(take booked: List<Call>) -> Journal {
  require is_runnable(booked)

  Journal { actual: [booked[0]], booked }
}

pub fn Journal.current(self) -> Call { @actual[@actual.size - 1] }

pub fn Journal.has_left(self) -> Bool { @actual.size > 1 }

// Whether the current place is the yard at the far end.
pub fn Journal.is_on_last_call(self) -> Bool { @actual.size == @booked.size }

pub fn Journal.minutes_late(self) -> Int { @current().departs - @booked[@actual.size - 1].departs }

// Keeps the train where it is for some more minutes.
pub fn Journal.hold(edit self, minutes: Int, cause: Cause) {
  require minutes > 0, not @is_on_last_call()
  claim @minutes_late() == (old self).minutes_late() + minutes

  // The minutes are put down to the cause that's given, and only the time of leaving changes.
  claim @delays.last() is some(latest)
    and latest.cause == cause
    and latest.from <= (old self).current().departs
    and latest.until == @current().departs
  claim @booked == old @booked
  claim @actual == (old @actual).with_item_at(@actual.size - 1, Call {
    ..(old self).current(),
    departs: @current().departs,
  })

  here = @current()
  until = here.departs + minutes
  if @delays.last() is some(last) and last.until == here.departs and last.cause == cause {
    @delays[@delays.size - 1].until = until
  } else {
    @delays.push(Delay { from: here.departs, until, place: here.place, cause })
  }

  @actual[@actual.size - 1].departs = until
}

// Sends the train on to the next place. If it breaks down, it does so halfway there.
pub fn Journal.advance(edit self, breakdown_minutes: Int) {
  require breakdown_minutes >= 0, not @is_on_last_call()
  claim @minutes_late() == (old self).minutes_late() + breakdown_minutes

  // What's already recorded stands.
  claim @booked == old @booked and @actual == old @actual + [@current()]
  claim (old @delays).is_prefix_of(@delays)
  claim @current().departs == due_out(@booked, @actual, @actual.size - 1)

  (here, next) = (@current(), @booked[@actual.size])
  running_minutes = next.arrives - @booked[@actual.size - 1].departs
  if breakdown_minutes > 0 {
    from = here.departs + running_minutes / 2
    until = from + breakdown_minutes
    @delays.push(Delay { from, until, place: here.place, cause: :breakdown })
  }

  arrives = here.departs + running_minutes + breakdown_minutes
  @actual.push(Call { place: next.place, arrives, departs: arrives + next.departs - next.arrives })
}
