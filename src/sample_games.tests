// Games for the tests that play without a server.
import ./game { Game, Owner, Season, Train }
import ./railway/line
import ./railway/random_days
import ./railway/stock { Stock }

pub const players: List<Text> = ["ann", "bo", "cy", "di", "ed", "flo"]

// Its first night is 24 hours after the epoch.
pub fn season() -> Season { Season.new(30, 0, Moment.epoch()) }

pub fn anns_game() -> Game {
  Game.new("Hills", line.the_hills, season(), 0, "ann", "Ann & Co")
}

// Bo has won a season of one day. With `is_kept` false, it's as an older server would have saved
// it.
pub fn finished_game(is_kept: Bool) -> Game {
  var game = anns_game()
  game.season.days = 1
  game.invite("ann", "bo")
  game.join("bo", "Bo & Co")
  _ = game.buy_train("ann", "Tank", Stock { kind: :local, wagons: 1 })
  _ = game.run_night()
  if not is_kept { game.kept_standings = none }
  game
}

// Up to four rivals share a generated day's trains, which get in each other's way.
pub fn busy_game(seed: u64) -> Game {
  day = random_days.small_day(seed)
  var game = Game.new("Busy", day.places, season(), 0, "ann", "ann rail")
  game.orders = day.given
  for guest in players[1..4] {
    game.owners.push(Owner { member: guest, company: "{guest} rail" })
  }

  for i, service in day.services {
    (number, stock, timetable) = (service.train, service.stock, service.timetable)
    game.owners[i % 4].trains.push(Train { number, name: "Tank", stock, timetable })
    game.trains_bought = max(game.trains_bought, number)
  }

  game
}
