// Buying trains, timetabling them and selling them.
part of game

pub const max_trains = 4

// Numbers aren't used again, so a number means the same train in every report of a game.
pub data Train { number: Int, name: Name, stock: Stock, timetable: Timetable = Timetable {} }

pub fn Game.buy_train(edit self, member: Str, name: Name, stock: Stock) -> Train {
  @check_playing()
  edit owner = @owners[@seat_of(member)]
  if owner.trains.size >= max_trains {
    fail error.conflict("An owner has at most {max_trains} trains.", code: "too_many")
  }

  owner.spend(stock.price())
  @trains_bought += 1
  train = Train { number: @trains_bought, name, stock }
  owner.trains.push(train)
  train
}

pub fn Game.sell_train(edit self, member: Str, number: Int) {
  @check_playing()
  (seat, index) = @own_train(member, number)
  edit owner = @owners[seat]
  owner.cash += owner.trains[index].stock.resale_price()
  owner.trains.remove(index)
}

// The train keeps this timetable every day, until it's given another.
pub fn Game.set_timetable(edit self, member: Str, number: Int, take timetable: Timetable) -> Train {
  @check_playing()
  (seat, index) = @own_train(member, number)
  edit train = @owners[seat].trains[index]
  timetable.check(@places, train.stock.kind)
  train.timetable = timetable
  train
}

// Returns the owner's position among the owners, and the train's among their trains.
fn Game.own_train(self, member: Str, number: Int) -> (Int, Int) {
  for seat, owner in @owners {
    index = owner.trains.find_where(train => train.number == number) else continue
    if owner.member != member {
      fail error.forbidden("That isn't your train.", code: "not_yours")
    }

    return (seat, index)
  }

  fail error.not_found()
}
