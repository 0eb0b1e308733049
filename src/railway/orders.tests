// The breakdowns of one run over a thousand days.
fn breakdowns(orders: Orders, train: Int = 1, run: Int = 0) -> List<Breakdown?> {
  List.filled_by(1_000, day => orders.breakdown(day, train, run, 8))
}

fn count_at(breakdown_percent: Percent) -> Int {
  breakdowns(Orders { breakdown_percent, seed: 7 }).count(found => found is not none)
}

test "runs break down about as often as the host says" {
  expect count_at(0) == 0 and 160 <= count_at(20) <= 240 and count_at(100) == 1_000
}

test "each seed, train and run has its own luck, which is the same every time" {
  usual = breakdowns(Orders { seed: 7 })
  expect usual == breakdowns(Orders { seed: 7 })
  expect usual != breakdowns(Orders { seed: 8 })
  expect usual != breakdowns(Orders { seed: 7 }, train: 2)
  expect usual != breakdowns(Orders { seed: 7 }, run: 1)
}

// The breakdowns of a train's twelve runs in one day, when every run has one.
fn luck_of(seed: Int, day: Int) -> List<Breakdown?> {
  List.filled_by(12, run => Orders { breakdown_percent: 100, seed }.breakdown(day, 1, run, 8))
}

test "each trial of each day has its own luck, which no small seed gives a real day" {
  seeds = List.filled_by(100, i => trial_seed(i + 1)) + List.filled_by(401, i => i - 200)
  lucks = seeds.flat_map(seed => List.filled_by(10, i => luck_of(seed, i + 1)))
  expect Set.of(lucks).size == lucks.size
}

test "an older train doesn't win every tie" {
  expect 400 <= List.filled_by(1_000, day => lot(day, 1) < lot(day, 2)).count(won => won) <= 600
}

test "the priorities list each kind once" {
  expect Priorities.of([:goods, :express, :local]) is not none
  expect Priorities.of([:goods, :goods, :local]) is none and Priorities.of([:goods]) is none
}
