// These tests break each rule in `State.rules` on purpose. The routes never do, so nothing else
// would notice if a rule were weakened or removed.
import ./railway/line

fn anns_game() -> Game { Game.new("Hills", line.the_hills, "ann", "Ann & Co") }

// Returns whether the rules let `member` make this edit to a State that has Ann's game.
fn is_allowed(member: Str, make_edit: fn(edit State)) -> Bool {
  var before = State {}
  before.add_game("g", anns_game())
  var after = copy before, tx = saved_state.fake_tx(member, Moment.epoch())
  make_edit(edit after)
  saved_state.run_rules(before, after, edit tx)
  tx.broken_rule is none
}

test "only its owners can change a game" {
  expect is_allowed("ann", state => state.games.remove("g"))
  expect not is_allowed("bo", state => state.games.remove("g"))
}

test "a member plays at most 20 games" {
  expect is_allowed("ann", state => for i in 1..20 { state.add_game("{i}", anns_game()) })
  expect not is_allowed("ann", state => for i in 1..21 { state.add_game("{i}", anns_game()) })
}

test "a removed member's game is deleted, and nobody else's is" {
  var state = State {}, tx = saved_state.fake_tx("ann", Moment.epoch())
  state.add_game("a", anns_game())
  state.add_game("b", Game.new("Dales", line.the_hills, "bo", "Bo & Co"))
  state.remove_member(edit tx, "ann")
  expect state.games.all().keys() == ["b"]
}
