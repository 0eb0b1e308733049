// The kinds of train, and what they cost. All money is in whole crowns.
import ./line

pub type Cargo = passengers | tonnes

// `capacity` is what one wagon carries.
pub table Kind | km_per_hour: Int | cargo: Cargo | capacity: Int | engine_price: Int
    | wagon_price: Int {
  express | 90 | :passengers | 40 | 3_500 | 400
  local   | 60 | :passengers | 50 | 2_200 | 300
  goods   | 40 | :tonnes     | 30 | 2_000 | 100
}

const vehicle_metres = 20

// With its engine, the longest train fits the longest siding.
pub type Wagons = Int where 1 <= it <= 29

pub data Stock { kind: Kind, wagons: Wagons }

pub fn Stock.metres(self) -> Int {
  claim 0 < result <= line.max_siding

  (1 + @wagons) * vehicle_metres
}

pub fn Stock.capacity(self) -> Int { @wagons * @kind.capacity }

pub fn Stock.price(self) -> Int { @kind.engine_price + @wagons * @kind.wagon_price }

pub fn Stock.resale_price(self) -> Int {
  claim 0 < result < @price()  // Buying a train and selling it again never makes money.

  @price() * 3 / 4
}

test "a local train with four coaches" {
  stock = Stock { kind: :local, wagons: 4 }
  expect (stock.metres(), stock.capacity()) == (100, 200)
  expect (stock.price(), stock.resale_price()) == (3_400, 2_550)
}
