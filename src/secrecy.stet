// Proves that the seed makes no difference to anything until a day is run. Nothing calls this code.
// It covers the views and moves that are listed here, so add a case for each new one.
import error
import ./game { Game }
import ./names { Name }
import ./railway/orders { Orders, Percent, Priorities, Trial }
import ./railway/stock { Stock }
import ./railway/timetable { Timetable }
import ./railway/totals { Totals }
import ./routes/sheets
import ./routes/trains
import ./routes/views

type Outcome<T> = done(T) | refused(error.Error)

fn outcome<T>(f: fn() -> T fails error.Error) -> Outcome<T> {
  :done(f() catch refusal { return :refused(refusal) })
}

fn with_seed(take game: Game, seed: Int) -> Game {
  var changed = game
  changed.orders.seed = seed
  changed
}

// The game, its places, its orders, its trains, its forecast, its trials and its season's accounts
// all look the same under any seed.
pub fn seed_changes_no_view(
  game: Game,
  seed: Int,
  id: Str,
  member: Str,
  past: Totals,
  trial: Trial,
) -> ProofOnly<Bool> fails nothing {
  claim result

  other = with_seed(game, seed)
  (forecast, other_forecast) = (outcome(() => game.forecast()), outcome(() => other.forecast()))
  (tried, other_tried) = (outcome(() => game.trial(trial)), outcome(() => other.trial(trial)))
  (shown, other_shown) = (views.of_game(id, game, member), views.of_game(id, other, member))
  (fleets, other_fleets) = (trains.of_fleets(game), trains.of_fleets(other))
  (sums, other_sums) =
    (sheets.of_season_accounts(game, past), sheets.of_season_accounts(other, past))
  proof_only(
    identical(forecast, other_forecast)
      and identical(tried, other_tried)
      and identical(shown, other_shown)
      and identical(fleets, other_fleets)
      and identical(sums, other_sums)
  )
}

pub type Move =
  | invite(Text)
  | withdraw_invitations
  | join(Name)
  | leave
  | give_orders(priorities: Priorities, breakdown_percent: Percent, compensation_percent: Percent)
  | buy_train(Name, Stock)
  | sell_train(Int)
  | set_timetable(Int, Timetable)
  | pledge(place: Int, metres: Int, crowns: Int)
  | set_ready(Int, Bool)

fn play(edit game: Game, member: Str, move: Move) {
  match move {
    :invite(guest) => game.invite(member, guest)
    :withdraw_invitations => game.withdraw_invitations(member)
    :join(company) => game.join(member, company)
    :leave => game.leave(member)
    :give_orders(priorities, breakdown_percent, compensation_percent) => {
      given = Orders { ..game.orders, priorities, breakdown_percent, compensation_percent }
      game.give_orders(member, given)
    }
    :buy_train(name, stock) => _ = game.buy_train(member, name, stock)
    :sell_train(number) => game.sell_train(member, number)
    :set_timetable(number, plan) => _ = game.set_timetable(member, number, plan)
    :pledge(place, metres, crowns) => game.pledge(member, place, metres, crowns)
    :set_ready(day, is_ready) => _ = game.set_ready(member, day, is_ready)
  }
}

// Under any seed, a move is refused in the same words or not at all. Unless it runs a day, it also
// leaves the same game, so no later view differs either.
pub fn seed_changes_no_move(game: Game, seed: Int, member: Str, move: Move) -> ProofOnly<Bool>
    fails nothing {
  claim result

  var one = copy game, other = with_seed(game, seed)
  first = outcome(() => play(edit one, member, move))
  second = outcome(() => play(edit other, member, move))
  has_run_day = one.season.days_run > game.season.days_run
  reseeded = with_seed(one, seed)
  proof_only(identical(first, second) and (has_run_day or identical(reseeded, other)))
}
