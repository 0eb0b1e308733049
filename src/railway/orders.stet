// What the host tells the dispatcher, and the luck that follows from it.
import json { Json }
import random
import ./stock { Kind }
import ./timetable { max_departures }

// The kinds of train, with the most important first.
pub type Priorities = List<Kind>
  where it.size == Kind.all.size and Kind.all.all(kind => it.has(kind)),
    "must list each kind of train once"

pub type Percent = Int where 0 <= it <= 100

pub data Orders is Json {
  priorities: Priorities = [:express, :local, :goods],
  breakdown_percent: Percent = 5,  // The chance that a run breaks down.
  seed: Int,
  compensation_percent: Percent = 0,  // How much of a refund is passed on to those who caused it.
}

// A kind with a lower rank goes first.
pub fn Orders.rank(self, kind: Kind) -> Int {
  @priorities.find(kind) else panic("the priorities list every kind")
}

// Settles a tie between two trains, in a different way each day. It leaves out the seed, so that a
// forecast can use it without giving anything away.
pub fn lot(day: Int, train: Int) -> u64 {
  var rng = random.stream(day, train)
  rng.next()
}

pub type Trial = Int where 1 <= it <= 100

// A trial's seed has nothing to do with the host's, or it would give away the breakdowns to come.
// It's also far from any that the server draws, or that a host is likely to choose.
pub fn trial_seed(trial: Trial) -> Int {
  claim result <= -(1 << 62)

  var rng = random.new(trial)
  -(1 << 62) - rng.below(1 << 62)
}

// `leg` is how many legs from one place to the next the train has run before it fails.
pub data Breakdown { leg: Int, minutes: Int }

// Each run has a generator of its own, so nobody's luck depends on a rival's timetable.
pub fn Orders.breakdown(self, day: Int, train: Int, run: Int, leg_count: Int) -> Breakdown? {
  require leg_count >= 1

  var days = random.stream(@seed, day)
  var rng = random.stream(days.next(), train * max_departures + run)
  if rng.below(100) >= @breakdown_percent { return none }
  Breakdown { leg: rng.below(leg_count), minutes: rng.between(10, 45) }
}
