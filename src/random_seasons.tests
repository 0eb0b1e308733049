// Plays seasons at random, and judges each from its whole history. `State.rules` only sees one
// change at a time, so it could miss a harm that takes several.
import json
import random
import server/saved_state { Tx }
import ./game { Game, Train }
import ./railway/orders { Orders }
import ./railway/stock { Kind, Stock }
import ./railway/timetable { Departure, Timetable }
import ./routes/views
import ./sample_games { anns_game, players }
import ./state { State, game_in, state_with }

// `weight` is how often it's tried.
table Move       | weight: Int {
  invite         | 4
  join           | 4
  leave          | 1
  delete_account | 1
  give_orders    | 1
  buy_train      | 4
  sell_train     | 3
  set_timetable  | 6
  pledge         | 8
  be_ready       | 20
  be_unready     | 1
  night          | 2
}

// A move that was accepted, and the game before and after it.
data Turn { member: Text, move: Move, was: Game, now: Game }

fn pick(edit rng: random.Rng, members: [Text]) -> Text { members[rng.below(members.size)] }

// Makes a move as the routes would. It may be refused.
fn State.make_move(edit self, edit rng: random.Rng, edit tx: Tx, game: Game, move: Move) {
  member = tx.user_id
  number = rng.between(1, game.trains_bought + 1)
  match move {
    :invite => {
      guest = pick(edit rng, players)
      @edit_game(tx, "g", it => it.invite(member, guest))
    }
    :join => {
      wanted = pick(edit rng, ["Ann & Co", "Slate", "SLATE"])
      _ = @join_game(tx, "g", wanted) catch _ { @join_game(tx, "g", "{member} rail") }
    }
    :leave => @edit_game(tx, "g", it => it.leave(member))
    :delete_account => @remove_member(edit tx, member)
    :give_orders => {
      var given = copy game.orders
      given.seed = rng.below(2)
      given.compensation_percent = [0, 33, 100, 100][rng.below(4)]
      @edit_game(tx, "g", it => it.give_orders(member, given))
    }
    :buy_train => {
      stock = Stock { kind: Kind.all[rng.below(3)], wagons: rng.between(1, 3) }
      _ = @edit_game(tx, "g", it => it.buy_train(member, "Tank", stock))
    }
    :sell_train => @edit_game(tx, "g", it => it.sell_train(member, number))
    :set_timetable => {
      plan = Timetable {
        departures: [Departure { at: [450, rng.between(400, 500)][rng.below(2)] }],
      }

      _ = @edit_game(tx, "g", it => it.set_timetable(member, number, plan))
    }
    :pledge => {
      place = [1, 2][rng.below(2)]
      work = game.next_work(place) else return
      rest = work.price
        - game.owners.sum(it => if it.member == member { 0 } else { it.pledge_at(place) })
      crowns = [0, rest / 2, rest, rest + 1][rng.below(4)]
      @edit_game(tx, "g", it => it.pledge(member, place, work.metres, crowns))
    }
    :be_ready | :be_unready => _ = @set_ready(tx, "g", game.season.days_run + 1, move is :be_ready)
    :night => @run_night(edit tx, "g")
  }
}

// Ann starts the game. Every turn has to pass the rules, and the last owner never leaves.
fn random_season(seed: u64) -> List<Turn> {
  var rng = random.new(seed), time = Moment.epoch(), turns = List<Turn>()
  var was = anns_game()
  was.season.days = [2, 8, 30][rng.below(3)]
  var state = state_with(was)

  moves = Move.all.flat_map(move => List.filled(move.weight, move))
  for _ in 0..200 {
    move = moves[rng.below(moves.size)]
    owners = was.owners.map(owner => owner.member)
    if move is :leave | :delete_account and owners.size == 1 { continue }
    if move is :night { time = was.season.due() else continue }
    member: Text = match move {
      :night => ""
      :join =>
        pick(edit rng, if rng.chance(0.7) and was.invited != [] { was.invited } else { players })
      else => pick(edit rng, owners)
    }

    var after = copy state, tx = saved_state.fake_tx(member, time)
    after.make_move(edit rng, edit tx, was, move) catch refusal {
      expect 400 <= refusal.status < 500
      continue
    }

    saved_state.run_rules(state, after, edit tx)
    expect tx.broken_rule is none
    state = after

    now = game_in(state)
    turns.push(Turn { member, move, was, now })
    was = now
  }

  turns
}

// The rules about money aren't proved for every route, so a mistake in one could stop fair play, or
// a game's nights.
test "the rules let through every move that a game accepts, and every night" (seed: u64) {
  expect not random_season(seed).is_empty()
}

test "no account is given starting capital twice in one game" (seed: u64) {
  var funded: List<Text> = ["ann"]
  for turn in random_season(seed) {
    for owner in turn.now.owners {
      if turn.was.has_owner(owner.member) { continue }
      expect not funded.has(owner.member)
      funded.push(owner.member)
    }
  }
}

test "no company's name is given to a second owner in one game, in any case" (seed: u64) {
  var first_owners = Map<Text, Text>()
  for turn in random_season(seed) {
    for owner in turn.now.owners {
      first = copy first_owners.get_or_insert(owner.company.lower_ascii(), owner.member)
      expect first == owner.member
    }
  }
}

fn shown(game: Game) -> json.Doc {
  json.parse(json.encode(views.of_game("g", game, game.owners[0].member)))
}

// Calls out the richest of the owners that are shown, then the richest of the rest, and so on.
fn podium(game: Game) -> Text {
  var rest = shown(game).at("owners").list(f: it => (it.at("company").text(), it.at("worth").int()))
  var called = List<Text>()
  while rest.map(it => it.1).max() is some(worth) {
    position = called.size + 1
    for (company, _) in rest.filter(it => it.1 == worth) {
      row = json.object().put("company", company).put("worth", worth).put("position", position)
      called.push(row.finish())
    }

    rest.retain(it => it.1 != worth)
  }

  "[{called.join(",")}]"
}

test "whatever follows the last day, the final standings are as it left the owners" (seed: u64) {
  var expected = "null"
  for turn in random_season(seed) {
    if turn.now.season.is_over() and not turn.was.season.is_over() { expected = podium(turn.now) }
    expect shown(turn.now).at("final_standings").json() == expected
  }
}

test "readiness lapses just when a day is run, plans are set or an owner goes" (seed: u64) {
  for turn in random_season(seed) {
    Turn { member, move, was, now } = turn
    lapses = match move {
      :set_timetable | :give_orders | :sell_train | :leave | :delete_account | :night => true
      :pledge => now.places != was.places
      :be_ready => was.owners.all(owner => owner.is_ready or owner.member == member)
      :buy_train | :join | :invite | :be_unready => false
    }

    expect (now.season.days_run > was.season.days_run) == (lapses and move is :be_ready | :night)
    for owner in now.owners {
      has_said = if owner.member == member and move is :be_ready | :be_unready {
        move is :be_ready
      } else {
        was.has_owner(owner.member) and was.owner(owner.member).is_ready
      }

      expect owner.is_ready == (has_said and not lapses)
    }
  }
}

// All that an owner agrees to by being ready.
data Plans { day: Int, sidings: List<Int>, orders: Orders, booked: List<Train> }

fn plans_of(game: Game) -> Plans {
  trains = game.owners.flat_map(owner => owner.trains)
  Plans {
    day: game.season.days_run + 1,
    sidings: game.places.map(place => Int(place.siding)),
    orders: game.orders,
    booked: trains.filter(train => not train.timetable.departures.is_empty()),
  }
}

test "a day is run early only on the plans that each owner last agreed to" (seed: u64) {
  var agreed = Map<Text, Plans>()
  for turn in random_season(seed) {
    Turn { member, move, was, now } = turn
    if move is :be_ready { agreed[member] = plans_of(was) }
    if move is :night or now.season.days_run == was.season.days_run { continue }
    for owner in was.owners { expect agreed.get(owner.member) == plans_of(was) }
  }
}
