// The stored data, who may reach it, and the rules that every change has to pass.
import error
import server/saved_state { Tx }
import server/store
import ./game { Game }
import ./fair_play
import ./names { Name }
import ./railway/report { Report }
import ./railway/totals { Accounts }

data GameIndexes { member: store.Index<Text>, night: store.Due }

GameIndexes is store.Indexes<Text, Game> {
  fn add_keys(edit self, _id: Text, game: Game) {
    for owner in game.owners { @member.add(owner.member) }
    @night.add(game.season.due())
  }
}

// A game that has been deleted, and whose reports are next to be swept away at this time.
data Sweep { at: Moment }
data SweepIndexes { due: store.Due }

SweepIndexes is store.Indexes<Text, Sweep> {
  fn add_keys(edit self, _id: Text, sweep: Sweep) { @due.add(sweep.at) }
}

// The tables are private, so a route can only reach a game by saying which member is asking.
pub type State {
  games: store.Table<Text, Game, store.InMemory, GameIndexes> = store.Table(),
  reports: store.Table<(Text, Int), Report, store.OnDisk> = store.Table(),  // by game and day
  // Each report's totals, so that adding up a season doesn't have to read all of its runs.
  accounts: store.Table<(Text, Int), Accounts, store.OnDisk> = store.Table(),
  sweeps: store.Table<Text, Sweep, store.InMemory, SweepIndexes> = store.Table(),
}

pub State is store.Tables

pub const database = saved_state.Database<State>.new()

// Someone else's game gets 404, as if it didn't exist.
pub fn State.game_for(self, member: Str, id: Str) -> Game {
  claim if succeeds { result.has_owner(member) }

  game = error.found(@games.get(id))
  if not game.has_owner(member) { fail error.not_found() }
  game
}

pub fn State.report_for(self, member: Str, id: Str, day: Int) -> Report {
  claim if succeeds { @games.row(id) is some(game) and game.has_owner(member) }

  _ = @game_for(member, id)
  error.found(@reports.get((id, day)))
}

// The sum of every day that has been run.
pub fn State.accounts_for(self, member: Str, id: Str) -> Accounts {
  claim if succeeds { @games.row(id) is some(game) and game.has_owner(member) }

  days_run = @game_for(member, id).season.days_run
  totals.add_up(List.filled_by(days_run, i => @accounts_of_day(id, i + 1)))
}

// A day that was run before accounts were kept has only its report.
fn State.accounts_of_day(self, id: Str, day: Int) -> Accounts {
  @accounts.get((id, day))
    else @reports.read((id, day), report => totals.of_day(report))
    else panic("each day that has been run has a report")
}

pub fn State.game_ids_of(self, member: Str) -> List<Text> {
  @games.all_with_key(it => it.member, member).keys()
}

pub fn State.add_game(edit self, id: Str, take game: Game) { @games.insert(id, game) }

pub fn State.join_game(edit self, tx: Tx, id: Str, company: Name) -> Game {
  claim if succeeds { result.has_owner(tx.user_id) }

  var game = error.found(@games.get(id))
  check_well_formed(game)
  game.join(tx.user_id, company)
  @games.put(id, game)
  game
}

// Lets the member who is making this change edit one of their games. A game that's left with no
// owners is deleted.
pub fn State.edit_game<T: Owned>(
  edit self,
  tx: Tx,
  id: Str,
  change: fn(edit Game) -> T fails error.Error,
) -> T {
  var game = @game_for(tx.user_id, id)
  check_well_formed(game)

  // A season that ended before standings were kept has them saved before any owner can leave.
  game.kept_standings = game.final_standings()
  answer = change(edit game)
  if game.owners.is_empty() { @delete_game(id, tx.now) } else { @games.put(id, game) }
  answer
}

// The rules are proved from any stored rows at all, so each change first tests what they rely on.
fn check_well_formed(game: Game) {
  if not fair_play.is_well_formed(game) { panic("the rules only let a well-formed game be saved") }
}

fn State.delete_game(edit self, id: Str, now: Moment) {
  @games.remove(id)
  @sweeps.insert(id, Sweep { at: now })
}

pub fn State.sweep_times(self) -> store.Times<Text> { @sweeps.times(it => it.due) }

// Removes a few of a deleted game's reports. A whole season of large ones would hold up other
// writers for half a second.
pub fn State.sweep(edit self, edit tx: Tx, id: Str) {
  if @games.has(id) { panic("only a deleted game is swept away") }
  for key in @reports.all().under(id).limit(10).keys() {
    @reports.remove(key)
    @accounts.remove(key)
  }

  if @reports.count_under(id) == 0 {
    @sweeps.remove(id)
    tx.log_after_commit("swept away game {id}")
  } else {
    _ = @sweeps.update(id, sweep => sweep.at += 1ms)
  }
}

pub fn State.nights(self) -> store.Times<Text> { @games.times(it => it.night) }

// The day's report is saved in the change that pays for it.
pub fn State.run_night(edit self, edit tx: Tx, id: Str) {
  var game = @games.get(id) else panic("a game that's due is there")
  if not fair_play.is_its_night(tx.user_id, game, tx.now) {
    panic("a night is run by its job, when it's due")
  }

  check_well_formed(game)
  report = game.run_night()
  @file_report(id, report)
  @games.put(id, game)
}

// Returns true if that made everyone ready, and the day was run.
pub fn State.set_ready(edit self, tx: Tx, id: Str, day: Int, is_ready: Bool) -> Bool {
  report = @edit_game(tx, id, game => game.set_ready(tx.user_id, day, is_ready)) else return false
  @file_report(id, report)
  true
}

fn State.file_report(edit self, id: Str, take report: Report) {
  @accounts.insert((id, report.day), totals.of_day(report))
  @reports.insert((id, report.day), report)
}

// Takes a removed member out of their games. It's called in a change that's made as them.
pub fn State.remove_member(edit self, edit tx: Tx, _member_id: Str) {
  // A new table won't compile until it's listed here.
  State { games: _, reports: _, accounts: _, sweeps: _ } = self
  for id in @game_ids_of(tx.user_id) {
    invariant every other: Text {
      if @games.row(other) is some(game) { (old self).games.row(other)?.season == game.season }
    }

    // Each game is left at most once.
    invariant every other: Text {
      if @games.row(other) is some(game) and (old self).games.row(other) is some(was) {
        identical(game, was)
          or (not game.has_owner(tx.user_id) and fair_play.gives_no_name_twice(was, game))
      }
    }

    @edit_game(tx, id, game => game.leave(tx.user_id))
  }
}

pub State is saved_state.Stored {
  keeps_members = true

  // This runs after every change, whichever route or job made it. If a rule is broken, nothing is
  // saved.
  fn rules(before: State, after: State, edit tx: Tx) {
    // A new table won't compile until it's listed here.
    State { games, reports, accounts, sweeps: _ } = after
    member = tx.user_id

    only_owners =
      games.all_old_rows(before.games, game => fair_play.may_change(member, game, tx.now))
    kept_only_owners = tx.keeps_rule(
      "only its owners, their guests and its own night can change a game",
      only_owners,
    )
    proved require kept_only_owners

    well_formed = games.all_changes(before.games, (_, _, new_game) => {
      fair_play.is_well_formed(new_game else return true)
    })

    kept_well_formed =
      tx.keeps_rule("no two owners or trains of a game can be mistaken for each other", well_formed)
    proved require kept_well_formed

    only_host = all_edits(
      before,
      after,
      (_, was, now) => was.is_host(member) or fair_play.keeps_hosts_choices(was, now),
    )
    kept_only_host = tx.keeps_rule("only the host decides how a game is run", only_host)
    proved require kept_only_host

    only_own = games.all_changes(before.games, (id, old_game, new_game) => {
      was = old_game else return true
      was.owners.all(
        owner => owner.member == member or {
          new_game is some(now)
            and fair_play.is_left_alone(owner, was, now, after.earned(id, was, now, owner.member))
        }
      )
    })

    tx.guard_rule("nobody else spends an owner's money or moves their trains", only_own)

    only_works = all_edits(before, after, (_, was, now) => fair_play.keeps_to_works(was, now))
    kept_only_works = tx.keeps_rule("a line only changes by a siding's next work", only_works)
    proved require kept_only_works

    is_paid_for = all_edits(before, after, (id, was, now) => {
      fair_play.pays_own_way(member, was, now, after.earned(id, was, now, member))
    })

    tx.guard_rule(
      "a member gets what they earned, and pays for what they buy and build",
      is_paid_for,
    )

    equal_start = games.all_changes(before.games, (_, old_game, new_game) => {
      fair_play.starts_companies_equal(old_game, new_game else return true)
    })

    kept_equal_start = tx.keeps_rule("every company starts with the same capital", equal_start)
    proved require kept_equal_start

    one_start = all_edits(before, after, (_, was, now) => fair_play.funds_nobody_twice(was, now))
    kept_one_start = tx.keeps_rule("no account is given starting capital twice", one_start)
    proved require kept_one_start

    own_name = all_edits(before, after, (_, was, now) => fair_play.gives_no_name_twice(was, now))
    kept_own_name = tx.keeps_rule("no company's name is given to a second owner", own_name)
    proved require kept_own_name

    one_day = all_edits(before, after, (id, was, now) => {
      now.season == was.season
        or (fair_play.runs_next_day(member, was, now, tx.now)
          and reports.has((id, was.season.days_run + 1)))
    })

    kept_one_day = tx.keeps_rule(
      "days are run one at a time, when due or agreed, and each has a report",
      one_day,
    )
    proved require kept_one_day

    as_agreed =
      all_edits(before, after, (_, was, now) => fair_play.asks_again_for_new_plans(was, now))
    kept_as_agreed =
      tx.keeps_rule("a change of plans runs no day, and leaves nobody ready", as_agreed)
    proved require kept_as_agreed

    result_stands =
      all_edits(before, after, (_, was, now) => fair_play.keeps_final_standings(was, now))
    kept_result_stands = tx.keeps_rule("a season's final standings never change", result_stands)
    proved require kept_result_stands

    reports_stand = reports.all_changes(before.reports, ((id, day), old_report, new_report) => {
      if new_report is none { return not games.has(id) }
      old_report is none and games.get(id)?.season.days_run == day
    })

    kept_reports_stand =
      tx.keeps_rule("a report is written once, and kept as long as its game", reports_stand)
    proved require kept_reports_stand

    accounts_stand = accounts.all_changes(before.accounts, (key, _, new_accounts) => {
      if new_accounts is none { return not reports.has(key) }
      reports.has(key) and not before.reports.has(key)
    })

    kept_accounts_stand = tx.keeps_rule(
      "a day's accounts are written with its report, and kept as long",
      accounts_stand,
    )
    proved require kept_accounts_stand

    game_count = games.count_by(it => it.member, member)
    tx.guard_rule(
      "a member plays at most 20 games",
      game_count <= 20,
      message: "You can play at most 20 games. Leave one first.",
    )
  }
}

// Tests each game that a change edited, as it was and as it is now.
fn all_edits(before: State, after: State, rule: fn(Text, Game, Game) -> Bool) -> Bool {
  after.games.all_changes(before.games, (id, old_game, new_game) => match (old_game, new_game) {
    (some(was), some(now)) => rule(id, was, now)
    else => true
  })
}

// What an owner made on the day that this change ran, if it ran one.
fn State.earned(self, id: Str, was: Game, now: Game, member: Str) -> Int {
  if now.season.days_run == was.season.days_run { return 0 }
  owner = was.owners.first_where(it => it.member == member) else return 0
  @reports.read((id, now.season.days_run), report => report.profit_of(owner.company)) else 0
}
