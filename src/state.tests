// These tests break each rule in `State.rules` on purpose. The routes never do, so nothing else
// would notice if a rule were weakened or removed.
import ./railway/line
import ./railway/stock { Stock }

fn anns_game() -> Game { Game.new("Hills", line.the_hills, 0, "ann", "Ann & Co") }

// Returns whether the rules let `member` make this edit to a State that has Ann's game, which Bo
// has joined and pledged money in, and Cy is invited to.
fn is_allowed(member: Str, make_edit: fn(edit State) fails error.Error) -> Bool {
  var before = State {}, game = anns_game()
  for guest in ["bo", "cy"] { game.invite("ann", guest) }
  game.join("bo", "Bo & Co")
  game.pledge("bo", 1, 200, 1_000)
  before.add_game("g", game)
  var after = copy before, tx = saved_state.fake_tx(member, Moment.epoch())
  make_edit(edit after)
  saved_state.run_rules(before, after, edit tx)
  tx.broken_rule is none
}

fn may_edit(member: Str, change: fn(edit Game) fails error.Error) -> Bool {
  is_allowed(member, state => { _ = state.games.update("g", game => change(edit game)) })
}

test "only its owners and their guests can change a game" {
  expect may_edit("cy", game => game.join("cy", "Cy & Co"))
  expect not may_edit("di", game => game.join("cy", "Cy & Co"))
  expect not is_allowed("di", state => state.games.remove("g"))
}

test "only the host decides how a game is run" {
  expect may_edit("ann", game => game.invited.push("di"))
  expect not may_edit("bo", game => game.invited.push("di"))
  expect not may_edit("bo", game => game.orders.seed = 1)
  expect not may_edit("bo", game => game.owners.reverse())
  expect not may_edit("bo", game => game.owners.push(Owner { ..game.owners[1], member: "di" }))
}

test "nobody else spends an owner's money or moves their trains" {
  stock = Stock { kind: :local, wagons: 1 }
  expect may_edit("bo", game => { _ = game.buy_train("bo", "Tank", stock) })
  expect not may_edit("ann", game => { _ = game.buy_train("bo", "Tank", stock) })
  expect not may_edit("ann", game => game.leave("bo"))
  expect not may_edit("ann", game => game.owners[1].pledges.clear())
  expect may_edit("ann", game => game.pledge("ann", 1, 200, 5_000))
}

test "a member plays at most 20 games" {
  expect is_allowed("ann", state => for i in 1..20 { state.add_game("{i}", anns_game()) })
  expect not is_allowed("ann", state => for i in 1..21 { state.add_game("{i}", anns_game()) })
}

test "a removed member's game is deleted, and nobody else's is" {
  var state = State {}, tx = saved_state.fake_tx("ann", Moment.epoch())
  state.add_game("a", anns_game())
  state.add_game("b", Game.new("Dales", line.the_hills, 0, "bo", "Bo & Co"))
  state.remove_member(edit tx, "ann")
  expect state.games.all().keys() == ["b"]
}
