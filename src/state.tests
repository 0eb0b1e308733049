// What other tests need of the private tables, and a test of clearing those away.
import ./railway/line
import ./sample_games { anns_game, season }

// A State that has just this game, whose id is "g".
pub fn state_with(game: Game) -> State {
  var state = State {}
  state.add_game("g", game)
  state
}

pub fn game_in(state: State) -> Game { state.games.get("g") else panic("it hasn't been deleted") }

// Edits the stored game directly, with none of `State.edit_game`'s checks.
pub fn tamper(edit state: State, change: fn(edit Game) fails error.Error) {
  _ = state.games.update("g", game => change(edit game))
}

// Leaves a day with only its report, as an older server would have saved it.
pub fn drop_totals(edit state: State, day: Int) { state.day_totals.remove(("g", day)) }

// Runs the night as if it were long overdue, so that it's left to the rules to refuse an early one.
pub fn run_a_night(edit state: State, id: Str = "g") {
  var tx = saved_state.fake_tx("", Moment.epoch() + 24h * 365)
  state.run_night(edit tx, id)
}

test "a removed member's game is deleted, and nobody else's is" {
  var state = State {}, tx = saved_state.fake_tx("ann", Moment.epoch())
  state.add_game("a", anns_game())
  state.add_game("b", Game.new("Dales", line.the_hills, season(), 0, "bo", "Bo & Co"))
  run_a_night(edit state, "b")
  for _ in 0..25 { run_a_night(edit state, "a") }
  state.remove_member(edit tx, "ann")
  for _ in 0..3 { state.sweep(edit tx, "a") }
  expect state.sweeps.size() == 0
  expect state.games.all().keys() == ["b"] and state.reports.all().keys() == [("b", 1)]
  expect state.day_totals.all().keys() == [("b", 1)]
}
