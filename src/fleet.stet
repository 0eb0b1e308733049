// Buying trains, timetabling them and selling them.
part of game

pub const max_trains = 4

// Numbers aren't used again, so a number means the same train in every report of a game.
pub data Train { number: Int, name: Name, stock: Stock, timetable: Timetable = Timetable {} }

pub fn Game.buy_train(edit self, member: Str, name: Name, stock: Stock) -> Train {
  spec was = old self
  claim if fails { identical(self, was) }
  claim if fair_play.is_well_formed(was) { fair_play.is_well_formed(self) }

  // The buyer pays its price out of cash that they have, and nobody else is touched.
  claim if succeeds {
    seat = was.seat_of(member)
    @changes_only_fleet(was, seat, keeps_readiness: true)
      and result.stock == stock
      and @owners[seat].trains == was.owners[seat].trains + [result]
      and @owners[seat].cash == was.owners[seat].cash - stock.price()
      and @owners[seat].cash >= 0
  }

  @check_playing()
  edit owner = @owners[@seat_of(member)]
  if owner.trains.size >= max_trains {
    fail error.conflict("An owner has at most {max_trains} trains.", code: "too_many")
  }

  owner.spend(stock.price())
  @trains_bought += 1
  train = Train { number: @trains_bought, name, stock }
  owner.trains.push(train)
  train
}

pub fn Game.sell_train(edit self, member: Str, number: Int) {
  spec was = old self
  claim if fails { identical(self, was) }
  claim if fair_play.is_well_formed(was) { fair_play.is_well_formed(self) }

  // Only its owner can sell a train, and they get its resale price.
  claim if succeeds {
    (seat, index) = was.own_train(member, number)
    owner = was.owners[seat]
    @changes_only_fleet(was, seat, keeps_readiness: false)
      and @owners[seat].trains == owner.trains.without(index)
      and @owners[seat].cash == owner.cash + owner.trains[index].stock.resale_price()
  }

  @check_playing()
  (seat, index) = @own_train(member, number)
  edit owner = @owners[seat]
  owner.cash += owner.trains[index].stock.resale_price()
  owner.trains.remove(index)
  @lapse_readiness()
}

// The train keeps this timetable every day, until it's given another.
pub fn Game.set_timetable(edit self, member: Str, number: Int, take timetable: Timetable) -> Train {
  spec was = old self
  claim if fails { identical(self, was) }
  claim if fair_play.is_well_formed(was) { fair_play.is_well_formed(self) }
  claim if succeeds {
    (seat, index) = was.own_train(member, number)
    owner = was.owners[seat]
    @changes_only_fleet(was, seat, keeps_readiness: false)
      and result == Train { ..owner.trains[index], timetable: old timetable }
      and @owners[seat].trains == owner.trains.with_item_at(index, result)
      and @owners[seat].cash == owner.cash
  }

  @check_playing()
  (seat, index) = @own_train(member, number)
  timetable.check(@places, @owners[seat].trains[index].stock.kind)
  @lapse_readiness()
  edit train = @owners[seat].trains[index]
  train.timetable = timetable
  train
}

// Returns the owner's position among the owners, and the train's among their trains.
fn Game.own_train(self, member: Str, number: Int) -> (Int, Int) {
  claim if succeeds {
    @owners.get(result.0) is some(owner)
      and owner.member == member
      and owner.trains.get(result.1)?.number == number
  }

  for seat, owner in @owners {
    index = owner.trains.find_where(train => train.number == number) else continue
    if owner.member != member {
      fail error.forbidden("That isn't your train.", code: "not_yours")
    }

    return (seat, index)
  }

  fail error.not_found()
}

// Whether all that differs from `was` is one owner's cash and trains, and the count of trains.
// Unless it `keeps_readiness`, nobody is ready any more either.
spec fn Game.changes_only_fleet(self, was: Game, seat: Int, keeps_readiness: Bool) -> Bool {
  identical(self, Game { ..was, owners: @owners, trains_bought: @trains_bought })
    and @owners.size == was.owners.size
    and every other, owner in @owners {
      is_ready = keeps_readiness and was.owners[other].is_ready
      earlier = Owner { ..was.owners[other], is_ready }
      identical(
        owner,
        if other == seat {
          Owner { ..earlier, cash: owner.cash, trains: owner.trains }
        } else {
          earlier
        },
      )
    }
}
