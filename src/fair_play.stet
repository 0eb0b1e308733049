// What any change may do to one game: who may make it, and what becomes of the money, the companies
// and their names, the plans and the season. `State.rules` applies these, in this order. They
// compare the game as it was with the game as it is now, and call none of its moves, so that they
// don't share a move's mistakes.
import ./game { Game, Owner, Season, Train, length_after_work, price_of_work, starting_cash }
import ./names
import ./railway/line { Place }

// Pay goes by a company's name, and blame by a train's number, so neither may be shared.
pub fn is_well_formed(game: Game) -> Bool {
  not game.owners.is_empty() and every seat, owner in game.owners {
    has_distinct_numbers(owner.trains)
      and owner.trains.all(train => train.number <= game.trains_bought)
      and every earlier in 0..seat { are_apart(game.owners[earlier], owner) }
  }
}

fn has_distinct_numbers(trains: [Train]) -> Bool {
  every later in 0..trains.size {
    every earlier in 0..later { trains[earlier].number != trains[later].number }
  }
}

fn are_apart(a: Owner, b: Owner) -> Bool {
  a.member != b.member
    and a.company != b.company
    and a.trains.all(one => b.trains.all(other => one.number != other.number))
}

pub fn may_change(member: Str, game: Game, time: Moment) -> Bool {
  game.has_owner(member) or game.invited.has(member) or is_its_night(member, game, time)
}

// The nightly job acts for nobody, so its `member` is "". So is that of the sweep and of a public
// route, which is why "" isn't enough, and the game's night has to be due as well.
pub fn is_its_night(member: Str, game: Game, time: Moment) -> Bool {
  member == "" and is_due(game, time)
}

fn is_due(game: Game, time: Moment) -> Bool { game.season.due() is some(night) and night <= time }

// The host and the orders are the same, and nobody is let in whom the host hadn't invited.
pub fn keeps_hosts_choices(was: Game, now: Game) -> Bool {
  was.owners.first()?.member == now.owners.first()?.member
    and was.orders == now.orders
    and now.invited.all(guest => was.invited.has(guest))
    and now.owners.all(owner => was.has_owner(owner.member) or was.invited.has(owner.member))
}

// All that someone else's change may do to an owner is to pay them for a day, which ends their
// readiness for it, to end everyone's readiness at once, or to spend a pledge of theirs on the work
// that it was for.
pub fn is_left_alone(owner: Owner, was: Game, now: Game, earned: Int) -> Bool {
  later = now.owners.first_where(other => other.member == owner.member) else return false
  is_same_day = now.season.days_run == was.season.days_run
  later.company == owner.company
    and later.cash == owner.cash + earned
    and later.trains == owner.trains
    and later.is_ready == (owner.is_ready and is_same_day and not now.is_nobody_ready())
    and every place in 0..was.places.size {
      later.pledge_at(place) == if is_built(was, now, place) { 0 } else { owner.pledge_at(place) }
    }
}

fn is_built(was: Game, now: Game, place: Int) -> Bool {
  was.places.get(place)?.siding != now.places.get(place)?.siding
}

// The line stays as it was laid, except that a siding between the yards may have its next work
// done.
pub fn keeps_to_works(was: Game, now: Game) -> Bool {
  was.places.size == now.places.size and every place, earlier in was.places {
    later = now.places[place]
    later == Place { ..earlier, siding: later.siding }
      and (later.siding == earlier.siding or later.siding == length_after_work(earlier.siding))
  }
}

// The member who makes a change gets what they earned, and pays for the trains that they bought.
// They also pay all that their rivals hadn't pledged of any work that was done.
pub fn pays_own_way(member: Str, was: Game, now: Game, earned: Int) -> Bool {
  earlier = was.owners.first_where(owner => owner.member == member)
  later = now.owners.first_where(owner => owner.member == member)
  match (earlier, later) {
    (some(before), some(after)) => {
      spent = fleet_cost(before, after) + share_of_works(member, was, now)
      funds(after, now) == funds(before, was) + earned - spent
    }
    else => was.places == now.places
  }
}

fn funds(owner: Owner, game: Game) -> Int {
  var total = owner.cash
  for place in 0..game.places.size { total += owner.pledge_at(place) }
  total
}

// What was paid for trains, less what was got for them. A train whose wagons change counts as one
// that was sold and one that was bought.
fn fleet_cost(before: Owner, after: Owner) -> Int {
  bought = after.trains.sum(train => if has_train(before, train) { 0 } else { train.stock.price() })
  sold =
    before.trains.sum(train => if has_train(after, train) { 0 } else { train.stock.resale_price() })
  bought - sold
}

fn has_train(owner: Owner, train: Train) -> Bool {
  owner.trains.any(other => other.number == train.number and other.stock == train.stock)
}

fn share_of_works(member: Str, was: Game, now: Game) -> Int {
  var total = 0
  for place, earlier in was.places {
    if not is_built(was, now, place) { continue }
    pledged =
      was.owners.sum(owner => if owner.member == member { 0 } else { owner.pledge_at(place) })
    total += price_of_work(earlier.siding) - pledged
  }

  total
}

// Whoever joins a game, or starts one, brings the same capital and nothing else.
pub fn starts_companies_equal(old_game: read Game?, now: Game) -> Bool {
  now.owners.all(
    owner => is_new_company(owner) or (old_game is some(was) and was.has_owner(owner.member))
  )
}

fn is_new_company(owner: Owner) -> Bool {
  owner.cash == starting_cash and owner.pledges.is_empty() and owner.trains.is_empty()
}

// Only someone who has never played the game gets a company, and it forgets nobody who has.
pub fn funds_nobody_twice(was: Game, now: Game) -> Bool {
  now.owners.all(owner => was.has_owner(owner.member) or not was.has_played(owner.member))
    and was.owners.all(owner => now.has_played(owner.member))
    and now.leavers.has_all(was.leavers)
}

// An owner only gets a name that the game has never used, and it forgets none that it has.
pub fn gives_no_name_twice(was: Game, now: Game) -> Bool {
  now.owners.all(
    owner => has_same_name(was, owner) or not was.has_used_name(names.key(owner.company))
  )
    and was.owners.all(
      owner => has_same_name(now, owner) or now.retired_names.has(names.key(owner.company))
    )
    and now.retired_names.has_all(was.retired_names)
}

fn has_same_name(game: Game, owner: Owner) -> Bool {
  game.owners.any(other => other.member == owner.member and other.company == owner.company)
}

// The season has moved on by one day, because its night had come or every owner was ready.
pub fn runs_next_day(member: Str, was: Game, now: Game, time: Moment) -> Bool {
  Season { days, days_run, next_night } = was.season
  is_agreed = was.owners.all(owner => owner.is_ready or owner.member == member)

  // A night that didn't move on would be due again, and one that moved alone would be skipped.
  is_time = if now.season.next_night == next_night {
    is_agreed
  } else {
    is_due(was, time) and now.season.next_night == next_night + 24h
  }

  now.season.days == days and now.season.days_run == days_run + 1 and is_time
}

// If the plans have changed, no day was run on them, and every owner has to be ready again.
pub fn asks_again_for_new_plans(was: Game, now: Game) -> Bool {
  has_same_plans(was, now) or (now.is_nobody_ready() and now.season == was.season)
}

// Whether the line, the orders and the timetables are as they were. New owners and trains make no
// difference, so long as nothing is booked for them.
fn has_same_plans(was: Game, now: Game) -> Bool {
  was.places == now.places
    and was.orders == now.orders
    and was.owners.size <= now.owners.size
    and every seat, owner in now.owners {
      if seat < was.owners.size {
        books_the_same(was.owners[seat].trains, owner.trains)
      } else {
        owner.trains.is_empty()
      }
    }
}

fn books_the_same(was: [Train], now: [Train]) -> Bool {
  was.size <= now.size and every index, train in now {
    if index < was.size { train == was[index] } else { train.timetable.departures.is_empty() }
  }
}

pub fn keeps_final_standings(was: Game, now: Game) -> Bool {
  not was.season.is_over() or now.final_standings() == was.final_standings()
}
