// Games as earlier servers saved them, before they kept final standings, the names of companies
// that had left, or each day's totals.
import error
import json
import random
import server/saved_state
import ./game { Standing }
import ./railway/stock { Stock }
import ./railway/timetable { Departure, Timetable }
import ./routes/sheets
import ./sample_games { anns_game, busy_game, finished_game, players }
import ./state { drop_totals, run_a_night, state_with, tamper }

test "a season that ended before standings were kept gets them from its owners, for good" {
  before = state_with(finished_game(is_kept: false))
  standings: List<Standing> = [
    Standing { company: "Bo & Co", worth: 10_000, position: 1 },
    Standing { company: "Ann & Co", worth: 9_375, position: 2 },
  ]

  expect before.game_for("ann", "g").final_standings() == standings
  var after = copy before, tx = saved_state.fake_tx("bo", Moment.epoch())
  after.remove_member(edit tx, "bo")
  saved_state.run_rules(before, after, edit tx)
  expect tx.broken_rule is none and after.game_for("ann", "g").final_standings() == standings
}

test "a name that was taken again before names were kept stays with its new owner" {
  var game = anns_game()
  stock = Stock { kind: :local, wagons: 2 }
  for guest in ["bo", "cy", "di"] { game.invite("ann", guest) }
  var before = state_with(game)
  for guest in ["bo", "cy"] {
    tamper(edit before, stored => {
      if guest == "cy" { stored.leave("bo") }
      stored.retired_names.clear()  // This is how an older server saved it.
      stored.join(guest, "Bo Slate")
      number = stored.buy_train(guest, "Tank", stock).number
      _ = stored.set_timetable(guest, number, Timetable { departures: [Departure { at: 480 }] })
    })

    run_a_night(edit before)
  }

  var after = copy before, tx = saved_state.fake_tx("", Moment.epoch() + 72h)
  after.run_night(edit tx, "g")
  saved_state.run_rules(before, after, edit tx)
  expect tx.broken_rule is none and after.game_for("cy", "g").owner("cy").company == "Bo Slate"
  expect after.report_for("cy", "g", 1) == before.report_for("cy", "g", 1)
  expect after.season_totals_for("cy", "g").companies.map(it => it.profit)
    == [[1, 2, 3].sum(day => after.report_for("cy", "g", day).profit_of("Bo Slate"))]

  var later = after.game_for("cy", "g")
  later.leave("cy")
  expect later.join("di", "Bo Slate") fails error.Error { status: 409, .. }
}

// Each number in a reply's two lists, by the names in its entry and then its field.
fn figures_in(reply: Str) -> Map<(Text, Text), Int> {
  doc = json.parse(reply)
  var figures = Map<(Text, Text), Int>()
  for list in ["companies", "compensation"] {
    for entry in doc.at(list).items() {
      names = entry.entries().filter_map(field => field.value.as_text()).join(" to ")
      for field in entry.entries() {
        expect not figures.has((names, field.name))
        figures[(names, field.name)] = field.value.as_int() else continue
      }
    }
  }

  figures
}

test "the accounts are the sum of the reports, even those from before accounts were kept" (
  seed: u64,
) {
  var rng = random.new(seed), expected = Map<(Text, Text), Int>()
  var state = state_with(busy_game(seed))
  older_days = rng.between(0, 4)
  for day in 1..=4 {
    run_a_night(edit state)
    if day <= older_days { drop_totals(edit state, day) }
    sheet = sheets.of_report(state.report_for("ann", "g", day))
    for key, figure in figures_in(json.encode(sheet)) { expected.get_or_insert(key, 0) += figure }

    tamper(edit state, game => {
      game.orders.compensation_percent = [33, 100][rng.below(2)]
      if rng.chance(0.2) { game.leave(players[rng.between(1, 3)]) }
    })

    view =
      sheets.of_season_accounts(state.game_for("ann", "g"), state.season_totals_for("ann", "g"))
    expect figures_in(json.encode(view)) == expected
  }
}
