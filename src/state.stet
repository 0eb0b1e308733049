// The stored data, and who may reach it. rules.stet has what every change to it has to pass.
part rules

import error
import server/saved_state { Tx }
import server/store
import ./game { Game }
import ./fair_play
import ./names { Name }
import ./railway/report { Report }
import ./railway/totals { Totals }

data GameIndexes { member: store.Index<Text>, night: store.Due }

GameIndexes is store.Indexes<Text, Game> {
  fn add_keys(edit self, _id: Text, game: Game) {
    for owner in game.owners { @member.add(owner.member) }
    @night.add(game.season.due())
  }
}

// A game that has been deleted, and whose reports are next to be swept away at this time.
data Sweep { at: Moment }
data SweepIndexes { due: store.Due }

SweepIndexes is store.Indexes<Text, Sweep> {
  fn add_keys(edit self, _id: Text, sweep: Sweep) { @due.add(sweep.at) }
}

// The tables are private, so a route can only reach a game by saying which member is asking.
pub type State {
  games: store.Table<Text, Game, store.InMemory, GameIndexes> = store.Table(),
  reports: store.Table<(Text, Int), Report, store.OnDisk> = store.Table(),  // by game and day
  // Each report's totals, so that adding up a season doesn't have to read all of its runs.
  day_totals: store.Table<(Text, Int), Totals, store.OnDisk> = store.Table(),
  sweeps: store.Table<Text, Sweep, store.InMemory, SweepIndexes> = store.Table(),
}

pub State is store.Tables { day_totals as "accounts" }  // Earlier servers saved it by that name.

pub const database = saved_state.Database<State>.new()

// Someone else's game gets 404, as if it didn't exist.
pub fn State.game_for(self, member: Str, id: Str) -> Game {
  claim if succeeds { result.has_owner(member) }

  game = error.found(@games.get(id))
  if not game.has_owner(member) { fail error.not_found() }
  game
}

pub fn State.report_for(self, member: Str, id: Str, day: Int) -> Report {
  claim if succeeds { @games.row(id) is some(game) and game.has_owner(member) }

  _ = @game_for(member, id)
  error.found(@reports.get((id, day)))
}

// The sum of every day that has been run.
pub fn State.season_totals_for(self, member: Str, id: Str) -> Totals {
  claim if succeeds { @games.row(id) is some(game) and game.has_owner(member) }

  days_run = @game_for(member, id).season.days_run
  totals.add_up(List.filled_by(days_run, i => @totals_of_day(id, i + 1)))
}

// A day that was run before totals were kept has only its report.
fn State.totals_of_day(self, id: Str, day: Int) -> Totals {
  @day_totals.get((id, day))
    else @reports.read((id, day), report => totals.of_day(report))
    else panic("each day that has been run has a report")
}

pub fn State.game_ids_of(self, member: Str) -> List<Text> {
  @games.all_with_key(it => it.member, member).keys()
}

pub fn State.add_game(edit self, id: Str, take game: Game) { @games.insert(id, game) }

pub fn State.join_game(edit self, tx: Tx, id: Str, company: Name) -> Game {
  claim if succeeds { result.has_owner(tx.user_id) }

  var game = error.found(@games.get(id))
  check_well_formed(game)
  game.join(tx.user_id, company)
  @games.put(id, game)
  game
}

// Lets the member who is making this change edit one of their games. A game that's left with no
// owners is deleted.
pub fn State.edit_game<T: Owned>(
  edit self,
  tx: Tx,
  id: Str,
  change: fn(edit Game) -> T fails error.Error,
) -> T {
  var game = @game_for(tx.user_id, id)
  check_well_formed(game)

  // A season that ended before standings were kept has them saved before any owner can leave.
  game.kept_standings = game.final_standings()
  answer = change(edit game)
  if game.owners.is_empty() { @delete_game(id, tx.now) } else { @games.put(id, game) }
  answer
}

// The rules are proved from any stored rows at all, so each change first tests what they rely on.
fn check_well_formed(game: Game) {
  if not fair_play.is_well_formed(game) { panic("the rules only let a well-formed game be saved") }
}

fn State.delete_game(edit self, id: Str, now: Moment) {
  @games.remove(id)
  @sweeps.insert(id, Sweep { at: now })
}

pub fn State.sweep_times(self) -> store.Times<Text> { @sweeps.times(it => it.due) }

// Removes a few of a deleted game's reports. A whole season of large ones would hold up other
// writers for half a second.
pub fn State.sweep(edit self, edit tx: Tx, id: Str) {
  if @games.has(id) { panic("only a deleted game is swept away") }
  for key in @reports.all().under(id).limit(10).keys() {
    // A day's totals only go along with its report.
    invariant every other: (Text, Int) {
      identical(@day_totals.row(other), (old self).day_totals.row(other))
        or (@day_totals.row(other) is none and @reports.row(other) is none)
    }

    @reports.remove(key)
    @day_totals.remove(key)
  }

  if @reports.count_under(id) == 0 {
    @sweeps.remove(id)
    tx.log_after_commit("swept away game {id}")
  } else {
    // `jobs.when_due` saves nothing if a step leaves its row at the same time. A millisecond
    // satisfies it, and leaves the next batch due at once.
    _ = @sweeps.update(id, sweep => sweep.at += 1ms)
  }
}

pub fn State.nights(self) -> store.Times<Text> { @games.times(it => it.night) }

// The day's report is saved in the change that pays for it.
pub fn State.run_night(edit self, edit tx: Tx, id: Str) {
  var game = @games.get(id) else panic("a game that's due is there")
  if not fair_play.is_its_night(tx.user_id, game, tx.now) {
    panic("a night is run by its job, when it's due")
  }

  check_well_formed(game)
  report = game.run_night()
  @file_report(id, report)
  @games.put(id, game)
}

// Returns true if that made everyone ready, and the day was run.
pub fn State.set_ready(edit self, tx: Tx, id: Str, day: Int, is_ready: Bool) -> Bool {
  report = @edit_game(tx, id, game => game.set_ready(tx.user_id, day, is_ready)) else return false
  @file_report(id, report)
  true
}

fn State.file_report(edit self, id: Str, take report: Report) {
  @day_totals.insert((id, report.day), totals.of_day(report))
  @reports.insert((id, report.day), report)
}

// Takes a removed member out of their games. `members.on_removed` needs the last parameter, but
// both it and `DELETE /me` make the change as that member, so it's always `tx.user_id`. The rules
// go by `tx.user_id`, and a proof can't tell that the two are the same, so that's the one to use.
pub fn State.remove_member(edit self, edit tx: Tx, _member_id: Str) {
  // A new table won't compile until it's listed here.
  State { games: _, reports: _, day_totals: _, sweeps: _ } = self
  for id in @game_ids_of(tx.user_id) {
    invariant every other: Text {
      if @games.row(other) is some(game) { (old self).games.row(other)?.season == game.season }
    }

    // Leaving changes no final standings, since `edit_game` saves them first.
    invariant every other: Text {
      if @games.row(other) is some(game) and (old self).games.row(other) is some(was) {
        fair_play.keeps_final_standings(was, game)
      }
    }

    // Each game is left at most once.
    invariant every other: Text {
      if @games.row(other) is some(game) and (old self).games.row(other) is some(was) {
        identical(game, was)
          or (not game.has_owner(tx.user_id) and fair_play.gives_no_name_twice(was, game))
      }
    }

    @edit_game(tx, id, game => game.leave(tx.user_id))
  }
}
