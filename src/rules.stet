// The rules that every change has to pass, whichever route or job made it. `State.rules` lists
// them, and each is a method of `Change` below, in the same order. Those methods go through the
// tables, and leave it to fair_play.stet to judge each game.
part of state

pub State is saved_state.Stored {
  keeps_members = true

  // If a change breaks any of these, nothing is saved, and the first that it broke is reported.
  //
  // A `keeps_rule` is also proved of every route and job, by the `proved require` after it. That
  // line has to stay in this function. In a helper, it would have to hold of any two states at all.
  fn rules(before: State, after: State, edit tx: Tx) {
    // A new table won't compile until it's listed here.
    State { games: _, reports: _, day_totals: _, sweeps: _ } = after
    change = Change { before, after, member: tx.user_id, time: tx.now }

    // Who is who, and who may change what.
    well_formed = tx.keeps_rule(
      "no two owners or trains of a game can be mistaken for each other",
      change.is_well_formed(),
    )
    proved require well_formed
    only_owners = tx.keeps_rule(
      "only its owners, their guests and its own night can change a game",
      change.is_permitted(),
    )
    proved require only_owners
    only_host =
      tx.keeps_rule("only the host decides how a game is run", change.keeps_hosts_choices())
    proved require only_host

    // Money, and what it buys.
    tx.guard_rule(
      "nobody else spends an owner's money or moves their trains",
      change.leaves_rivals_alone(),
    )
    only_works =
      tx.keeps_rule("a line only changes by a siding's next work", change.keeps_to_works())
    proved require only_works
    tx.guard_rule(
      "a member gets what they earned, and pays for what they buy and build",
      change.pays_own_way(),
    )

    // New companies.
    equal_start =
      tx.keeps_rule("every company starts with the same capital", change.starts_companies_equal())
    proved require equal_start
    one_start =
      tx.keeps_rule("no account is given starting capital twice", change.funds_nobody_twice())
    proved require one_start
    own_name =
      tx.keeps_rule("no company's name is given to a second owner", change.gives_no_name_twice())
    proved require own_name

    // The season.
    one_day = tx.keeps_rule(
      "days are run one at a time, when due or agreed, and each has a report",
      change.runs_days_in_turn(),
    )
    proved require one_day
    as_agreed = tx.keeps_rule(
      "a change of plans runs no day, and leaves nobody ready",
      change.asks_again_for_new_plans(),
    )
    proved require as_agreed
    result_stands =
      tx.keeps_rule("a season's final standings never change", change.keeps_final_standings())
    proved require result_stands

    // The records of past days.
    reports_stand = tx.keeps_rule(
      "a report is written once, and kept as long as its game",
      change.keeps_reports(),
    )
    proved require reports_stand
    totals_stand = tx.keeps_rule(
      "a day's accounts are written with its report, and kept as long",
      change.keeps_day_totals(),
    )
    proved require totals_stand

    // An honest request can break this one. It's last, so that its 409 can't hide a bug.
    tx.guard_rule(
      "a member plays at most 20 games",
      change.is_within_game_limit(),
      message: "You can play at most 20 games. Leave one first.",
    )
  }
}

// `member` is who the change is made for. It's "" for a job, such as the nightly one.
data Change { before: read State, after: read State, member: Text, time: Moment }

fn Change.is_well_formed(self) -> Bool {
  @after.games.all_changes(@before.games, (_, _, new_game) => {
    fair_play.is_well_formed(new_game else return true)
  })
}

fn Change.is_permitted(self) -> Bool {
  @after.games.all_old_rows(@before.games, game => fair_play.may_change(@member, game, @time))
}

fn Change.keeps_hosts_choices(self) -> Bool {
  @all_edits((_, was, now) => was.is_host(@member) or fair_play.keeps_hosts_choices(was, now))
}

// This can't use `all_edits`, since deleting a game would take away the rivals' companies too.
fn Change.leaves_rivals_alone(self) -> Bool {
  @after.games.all_changes(@before.games, (id, old_game, new_game) => {
    was = old_game else return true
    was.owners.all(owner => {
      if owner.member == @member { return true }
      now = new_game else return false
      fair_play.is_left_alone(owner, was, now, @earned(id, was, now, owner.member))
    })
  })
}

fn Change.keeps_to_works(self) -> Bool {
  @all_edits((_, was, now) => fair_play.keeps_to_works(was, now))
}

fn Change.pays_own_way(self) -> Bool {
  @all_edits((id, was, now) => {
    fair_play.pays_own_way(@member, was, now, @earned(id, was, now, @member))
  })
}

fn Change.starts_companies_equal(self) -> Bool {
  @after.games.all_changes(@before.games, (_, old_game, new_game) => {
    fair_play.starts_companies_equal(old_game, new_game else return true)
  })
}

fn Change.funds_nobody_twice(self) -> Bool {
  @all_edits((_, was, now) => fair_play.funds_nobody_twice(was, now))
}

fn Change.gives_no_name_twice(self) -> Bool {
  @all_edits((_, was, now) => fair_play.gives_no_name_twice(was, now))
}

fn Change.runs_days_in_turn(self) -> Bool {
  @all_edits((id, was, now) => {
    now.season == was.season
      or (fair_play.runs_next_day(@member, was, now, @time)
        and @after.reports.has((id, was.season.days_run + 1)))
  })
}

fn Change.asks_again_for_new_plans(self) -> Bool {
  @all_edits((_, was, now) => fair_play.asks_again_for_new_plans(was, now))
}

fn Change.keeps_final_standings(self) -> Bool {
  @all_edits((_, was, now) => fair_play.keeps_final_standings(was, now))
}

fn Change.keeps_reports(self) -> Bool {
  @after.reports.all_changes(@before.reports, ((id, day), old_report, new_report) => {
    if new_report is none { return not @after.games.has(id) }
    old_report is none and @after.games.get(id)?.season.days_run == day
  })
}

fn Change.keeps_day_totals(self) -> Bool {
  @after.day_totals.all_changes(@before.day_totals, (key, _, new_totals) => {
    if new_totals is none { return not @after.reports.has(key) }
    @after.reports.has(key) and not @before.reports.has(key)
  })
}

fn Change.is_within_game_limit(self) -> Bool {
  @after.games.count_by(it => it.member, @member) <= 20
}

// Tests each game that was edited, as it was and as it is now.
fn Change.all_edits(self, rule: fn(Text, Game, Game) -> Bool) -> Bool {
  @after.games.all_changes(@before.games, (id, old_game, new_game) => match (old_game, new_game) {
    (some(was), some(now)) => rule(id, was, now)
    else => true
  })
}

// What an owner made on the day that this change ran, if it ran one.
fn Change.earned(self, id: Str, was: Game, now: Game, member: Str) -> Int {
  if now.season.days_run == was.season.days_run { return 0 }
  owner = was.owners.first_where(it => it.member == member) else return 0
  @after.reports.read((id, now.season.days_run), report => report.profit_of(owner.company)) else 0
}
