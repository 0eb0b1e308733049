// What a change may do to a game's money, trains and sidings. `State.rules` holds every change to
// these. They compare the game as it was with the game as it is now, and call none of its moves.
import ./game { Game, Owner, Train, length_after_work, price_of_work, starting_cash }
import ./names
import ./railway/line { Place }

// Pay goes by a company's name, and blame by a train's number, so neither may be shared.
pub fn is_well_formed(game: Game) -> Bool {
  not game.owners.is_empty() and every seat, owner in game.owners {
    has_distinct_numbers(owner.trains)
      and owner.trains.all(train => train.number <= game.trains_bought)
      and every earlier in 0..seat { are_apart(game.owners[earlier], owner) }
  }
}

fn has_distinct_numbers(trains: [Train]) -> Bool {
  every later in 0..trains.size {
    every earlier in 0..later { trains[earlier].number != trains[later].number }
  }
}

fn are_apart(a: Owner, b: Owner) -> Bool {
  a.member != b.member
    and a.company != b.company
    and a.trains.all(one => b.trains.all(other => one.number != other.number))
}

fn is_built(was: Game, now: Game, place: Int) -> Bool {
  was.places.get(place)?.siding != now.places.get(place)?.siding
}

// The line stays as it was laid, except that a siding between the yards may have its next work
// done.
pub fn keeps_to_works(was: Game, now: Game) -> Bool {
  was.places.size == now.places.size and every place, earlier in was.places {
    later = now.places[place]
    later == Place { ..earlier, siding: later.siding }
      and (later.siding == earlier.siding or later.siding == length_after_work(earlier.siding))
  }
}

// Whether the line, the orders and the timetables are as they were. New owners and trains make no
// difference, so long as nothing is booked for them.
pub fn has_same_plans(was: Game, now: Game) -> Bool {
  was.places == now.places
    and was.orders == now.orders
    and was.owners.size <= now.owners.size
    and every seat, owner in now.owners {
      if seat < was.owners.size {
        books_the_same(was.owners[seat].trains, owner.trains)
      } else {
        owner.trains.is_empty()
      }
    }
}

fn books_the_same(was: [Train], now: [Train]) -> Bool {
  was.size <= now.size and every index, train in now {
    if index < was.size { train == was[index] } else { train.timetable.departures.is_empty() }
  }
}

// All that someone else's change may do to an owner is to pay them for a day, which ends their
// readiness for it, to end everyone's readiness at once, or to spend a pledge of theirs on the work
// that it was for.
pub fn is_left_alone(owner: Owner, was: Game, now: Game, earned: Int) -> Bool {
  later = now.owners.first_where(other => other.member == owner.member) else return false
  is_same_day = now.season.days_run == was.season.days_run
  later.company == owner.company
    and later.cash == owner.cash + earned
    and later.trains == owner.trains
    and later.is_ready == (owner.is_ready and is_same_day and not now.is_nobody_ready())
    and every place in 0..was.places.size {
      later.pledge_at(place) == if is_built(was, now, place) { 0 } else { owner.pledge_at(place) }
    }
}

// The member who makes a change gets what they earned, and pays for the trains that they bought.
// They also pay all that their rivals hadn't pledged of any work that was done.
pub fn pays_own_way(member: Str, was: Game, now: Game, earned: Int) -> Bool {
  earlier = was.owners.first_where(owner => owner.member == member)
  later = now.owners.first_where(owner => owner.member == member)
  match (earlier, later) {
    (some(before), some(after)) => {
      spent = fleet_cost(before, after) + share_of_works(member, was, now)
      funds(after, now) == funds(before, was) + earned - spent
    }
    else => was.places == now.places
  }
}

// Whoever joins a game, or starts one, brings the same capital and nothing else.
pub fn is_new_company(owner: Owner) -> Bool {
  owner.cash == starting_cash and owner.pledges.is_empty() and owner.trains.is_empty()
}

// Only someone who has never played the game gets a company, and it forgets nobody who has.
pub fn funds_nobody_twice(was: Game, now: Game) -> Bool {
  now.owners.all(owner => was.has_owner(owner.member) or not was.has_played(owner.member))
    and was.owners.all(owner => now.has_played(owner.member))
    and now.leavers.has_all(was.leavers)
}

// An owner only gets a name that the game has never used, and it forgets none that it has.
pub fn gives_no_name_twice(was: Game, now: Game) -> Bool {
  now.owners.all(
    owner => has_same_name(was, owner) or not was.has_used_name(names.key(owner.company))
  )
    and was.owners.all(
      owner => has_same_name(now, owner) or now.retired_names.has(names.key(owner.company))
    )
    and now.retired_names.has_all(was.retired_names)
}

fn has_same_name(game: Game, owner: Owner) -> Bool {
  game.owners.any(other => other.member == owner.member and other.company == owner.company)
}

fn funds(owner: Owner, game: Game) -> Int {
  var total = owner.cash
  for place in 0..game.places.size { total += owner.pledge_at(place) }
  total
}

// What was paid for trains, less what was got for them. A train whose wagons change counts as one
// that was sold and one that was bought.
fn fleet_cost(before: Owner, after: Owner) -> Int {
  bought = after.trains.sum(train => if has_train(before, train) { 0 } else { train.stock.price() })
  sold =
    before.trains.sum(train => if has_train(after, train) { 0 } else { train.stock.resale_price() })
  bought - sold
}

fn has_train(owner: Owner, train: Train) -> Bool {
  owner.trains.any(other => other.number == train.number and other.stock == train.stock)
}

fn share_of_works(member: Str, was: Game, now: Game) -> Int {
  var total = 0
  for place, earlier in was.places {
    if not is_built(was, now, place) { continue }
    pledged =
      was.owners.sum(owner => if owner.member == member { 0 } else { owner.pledge_at(place) })
    total += price_of_work(earlier.siding) - pledged
  }

  total
}
