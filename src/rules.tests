// These tests break each rule in `State.rules` on purpose. The routes never do, so nothing else
// would notice if a rule were weakened or removed.
import ./game { Owner }
import ./railway/stock { Stock }
import ./railway/timetable { Departure, Timetable }
import ./sample_games { anns_game, finished_game }

// Returns the rule that's broken if `member` makes this edit to a State that has Ann's game. Bo has
// joined it and pledged 1,000 crowns for a siding at place 1, and Cy is invited. Ed has joined and
// left. Ann and Bo each run a train at a profit. Its second night is due after 48 hours.
fn broken_rule(
  member: Str,
  make_edit: fn(edit State) fails error.Error,
  after_hours: Int = 0,
  is_bo_ready: Bool = false,
) -> Text? {
  var before = State {}, game = anns_game()
  for guest in ["bo", "cy", "ed"] { game.invite("ann", guest) }
  game.join("ed", "Ed & Co")
  game.leave("ed")
  game.join("bo", "Bo & Co")
  game.pledge("bo", 1, 200, 1_000)
  for (owner, at) in [("ann", 480), ("bo", 720)] {
    number = game.buy_train(owner, "Tank", Stock { kind: :local, wagons: 2 }).number
    _ = game.set_timetable(owner, number, Timetable { departures: [Departure { at }] })
  }

  before.add_game("g", game)
  run_a_night(edit before)
  tamper(edit before, stored => stored.owners[1].is_ready = is_bo_ready)
  var after = copy before, tx = saved_state.fake_tx(member, Moment.epoch() + 1h * after_hours)
  make_edit(edit after)
  saved_state.run_rules(before, after, edit tx)
  tx.broken_rule.map(rule => "{rule}")
}

fn is_allowed(
  member: Str,
  make_edit: fn(edit State) fails error.Error,
  after_hours: Int = 0,
) -> Bool {
  broken_rule(member, make_edit, after_hours) is none
}

fn may_edit(member: Str, change: fn(edit Game) fails error.Error) -> Bool {
  is_allowed(member, state => tamper(edit state, change))
}

// Whether the edit is refused by the rule whose name has these words.
fn breaks(words: Str, member: Str, change: fn(edit Game) fails error.Error) -> Bool {
  broken = broken_rule(member, state => tamper(edit state, change))
  broken is some(rule) and rule.contains(words)
}

test "only its owners, their guests and its own night can change a game" {
  expect may_edit("cy", game => game.join("cy", "Cy & Co"))
  expect not may_edit("di", game => game.join("cy", "Cy & Co"))
  expect not is_allowed("di", state => state.games.remove("g"))
}

test "no two owners or trains of a game can be mistaken for each other" {
  expect breaks("mistaken", "bo", game => game.owners[1].company = "Ann & Co")
  expect breaks("mistaken", "bo", game => game.owners[1].member = "ann")
  expect breaks("mistaken", "bo", game => game.owners[1].trains[0].number = each(1, 3))
  expect breaks("mistaken", "bo", game => game.owners[1].trains.push(copy game.owners[1].trains[0]))
  expect breaks("mistaken", "bo", game => game.owners.clear())
}

test "only the host decides how a game is run" {
  expect may_edit("ann", game => game.invited.push("di"))
  expect not may_edit("bo", game => game.invited.push("di"))
  expect not may_edit("bo", game => game.orders.seed = 1)
  expect breaks("only the host", "bo", game => game.orders.compensation_percent = 1)
  expect not may_edit("bo", game => game.owners.reverse())
  expect breaks("only the host", "bo", game => game.owners.push(Owner {
    member: "di",
    company: "Di & Co",
  }))
}

test "nobody else spends an owner's money or moves their trains" {
  stock = Stock { kind: :local, wagons: 1 }
  expect may_edit("bo", game => { _ = game.buy_train("bo", "Tank", stock) })
  expect not may_edit("ann", game => { _ = game.buy_train("bo", "Tank", stock) })
  expect not may_edit("ann", game => game.leave("bo"))
  expect not is_allowed("ann", state => state.delete_game("g", Moment.epoch()))
  expect not may_edit("ann", game => game.owners[1].pledges.clear())
  expect may_edit("ann", game => game.pledge("ann", 1, 200, 5_000))
  expect breaks("nobody else", "ann", game => game.owners[1].company = "Ann's Other Co")
  expect breaks("nobody else", "ann", game => game.owners[1].is_ready = true)

  // Bo's readiness can only lapse along with everyone's.
  broken = broken_rule("ann", is_bo_ready: true, make_edit: state => {
    tamper(
      edit state,
      game => for edit owner in game.owners { owner.is_ready = owner.member == "ann" },
    )
  })

  expect broken is some(rule) and rule.contains("nobody else")
}

test "a line only changes by a siding's next work" {
  expect may_edit("ann", game => game.pledge("ann", 2, 300, 2_500))
  expect breaks("a line only", "ann", game => {
    game.pledge("ann", 1, 200, 5_000)
    game.places[1].siding = each(100, 300)
  })

  expect breaks("a line only", "ann", game => game.places[2].siding = 100)
  expect breaks("a line only", "ann", game => game.places[2].passengers += 1)
}

test "a siding isn't built, and a rival's pledge isn't taken, unless the whole price is paid" {
  // Bo's 1,000 crowns leave 5,000 to pay.
  paid = each(0, 4_999, 5_000, 5_001)
  is_refused = breaks("buy and build", "ann", game => {
    game.places[1].siding = 200
    game.owners[1].pledges[1] = 0
    game.owners[0].cash -= paid
  })

  expect is_refused == (paid != 5_000)
}

test "no siding comes free with joining, leaving or a night" {
  expect breaks("buy and build", "cy", game => {
    game.join("cy", "Cy & Co")
    game.places[2].siding = 300
  })

  expect breaks("buy and build", "bo", game => {
    game.leave("bo")
    game.places[2].siding = 300
  })

  expect not is_allowed("", state => {
    run_a_night(edit state)
    tamper(edit state, game => game.places[2].siding = 300)
  }, 48)
}

test "a member's own money only moves by what they buy, sell and pledge" {
  expect may_edit("bo", game => game.sell_train("bo", 2))
  expect may_edit("bo", game => game.pledge("bo", 1, 200, each(0, 2_000)))
  expect breaks("buy and build", "bo", game => game.owners[1].cash += each(-1, 1))
  expect breaks("buy and build", "bo", game => game.owners[1].pledges[1] = each(0, 2_000))
  expect breaks("buy and build", "bo", game => game.owners[1].trains[0].stock.wagons += 1)
  expect breaks("buy and build", "bo", game => game.owners[1].trains.clear())
}

test "the owner whose readiness runs the day is paid what its report says" {
  extra = each(-1, 0, 1)
  broken = broken_rule("ann", is_bo_ready: true, make_edit: state => {
    expect state.set_ready(saved_state.fake_tx("ann", Moment.epoch()), "g", 2, true)
    expect state.report_for("ann", "g", 2).profit_of("Ann & Co") > 0
    tamper(edit state, game => game.owners[0].cash += extra)
  })

  expect (broken is some(rule) and rule.contains("what they earned")) == (extra != 0)
  expect (broken is none) == (extra == 0)
}

test "every company starts with the same capital" {
  expect breaks("same capital", "cy", game => {
    game.join("cy", "Cy & Co")
    game.owners[2].cash += 1
  })

  var rich = anns_game()
  rich.owners[0].cash += 1
  expect not is_allowed("ann", state => state.add_game("h", rich))
}

test "no account is given starting capital twice" {
  expect breaks("twice", "ann", game => game.owners.push(Owner { member: "ed", company: "Ed Too" }))
  expect breaks("twice", "ann", game => game.leavers.clear())
  expect may_edit("bo", game => game.leave("bo"))
  expect breaks("twice", "bo", game => {
    game.leave("bo")
    game.leavers.swap_remove("bo")
  })
}

test "no company's name is given to a second owner" {
  expect breaks("second owner", "cy", game => {
    game.join("cy", "Cy & Co")
    game.owners[2].company = each("Ed & Co", "ED & CO", "BO & CO")
  })

  expect breaks("second owner", "bo", game => game.owners[1].company = "Ed & Co")
  expect breaks("second owner", "ann", game => game.retired_names.clear())
  expect breaks("second owner", "bo", game => {
    game.leave("bo")
    game.retired_names.swap_remove(names.key("Bo & Co"))
  })
}

test "days are run one at a time, when due or agreed, and each has a report" {
  expect not is_allowed("ann", state => {
    tx = saved_state.fake_tx("ann", Moment.epoch())
    tamper(edit state, game => game.owners[1].is_ready = true)
    expect state.set_ready(tx, "g", 2, true)
  })

  expect is_allowed("", state => run_a_night(edit state), 48)
  expect not is_allowed(each("", "ann"), state => run_a_night(edit state), 47)
  expect not is_allowed("", state => for _ in 0..2 { run_a_night(edit state) }, 99)
  expect not is_allowed("", state => {
    tamper(edit state, game => { _ = game.run_night() })
  }, 48)
}

test "a night moves on by 24 hours when it's run, and at no other time" {
  expect breaks("one at a time", "ann", game => game.season.next_night += each(-1h, 24h))
  expect breaks("one at a time", "ann", game => game.season.days = each(1, 31))
  expect not is_allowed(each("", "ann"), state => {
    run_a_night(edit state)
    tamper(edit state, game => game.season.next_night += each(-24h, 24h))
  }, 48)
}

test "a night pays what its report says" {
  expect not is_allowed("", state => {
    run_a_night(edit state)
    tamper(edit state, game => game.owners[0].cash += 1)
  }, 48)
}

fn change_plans(edit game: Game) {
  match each(0..7) {
    0 => game.orders.breakdown_percent += 1
    1 => game.owners[0].trains[0].timetable.departures[0].at += 1
    2 => game.owners[0].trains[0].timetable.departures.clear()
    3 => game.sell_train("ann", 1)
    4 => game.pledge("ann", 2, 300, 2_500)
    5 => game.orders.compensation_percent += 1
    else => game.leave("ann")
  }
}

test "a change of plans runs no day, and leaves nobody ready" {
  runs_day = each(true, false)
  broken = broken_rule("ann", is_bo_ready: true, make_edit: state => {
    tamper(edit state, game => {
      change_plans(edit game)
      for edit owner in game.owners { owner.is_ready = owner.member == "bo" }
    })

    if runs_day {
      last = state.game_for("bo", "g").owners[0].member
      expect state.set_ready(saved_state.fake_tx(last, Moment.epoch()), "g", 2, true)
    }
  })

  expect broken is some(rule) and rule.contains("change of plans")
}

test "a season's final standings never change" {
  before = state_with(finished_game(is_kept: each(true, false)))
  var after = copy before, tx = saved_state.fake_tx("bo", Moment.epoch())
  tamper(edit after, game => {
    game.leave("bo")
    game.kept_standings = each(none, some([]))
  })

  saved_state.run_rules(before, after, edit tx)
  expect tx.broken_rule is some(rule) and "{rule}".contains("final standings")
}

test "a report is written once, and kept as long as its game" {
  blank = Report { day: 1, place_names: [], entries: [], runs: [] }
  expect not is_allowed("ann", state => state.reports.put(("g", each(1, 2)), blank))
  expect not is_allowed("ann", state => state.reports.remove(("g", 1)))
}

test "a day's accounts are written with its report, and kept as long" {
  blank = Totals { companies: [], compensation: [] }
  expect not is_allowed("ann", state => state.day_totals.put(("g", each(1, 2)), blank))
  expect not is_allowed("ann", state => state.day_totals.remove(("g", 1)))
}

test "a member plays at most 20 games" {
  expect is_allowed("ann", state => for i in 1..20 { state.add_game("{i}", anns_game()) })
  expect not is_allowed("ann", state => for i in 1..21 { state.add_game("{i}", anns_game()) })
}
