// Trying the next day with breakdowns, on days that were worked out by hand.
import tasks
import server/scenarios { Reply, TestClient, anonymous, kill, start }
import /src/scenes {
  Rivals, Stop, book, column, origins_of, payments_in, ready, refunds_of, run_of, sign_up,
  with_server,
}

fn ask(owner: TestClient, game: Str, trial: Int) -> Reply {
  owner.get("{game}/forecast?trial={trial}")
}

// Ann's local has the line to itself.
fn lone_local(ann: TestClient, bo: TestClient, breakdown_percent: Int) -> Rivals {
  rivals = Rivals([ann, bo], compensation_percent: 100)
  rivals.run(ann, "local", 4, "A", ["08:00"])
  rivals.order("breakdown_percent", breakdown_percent)
  rivals
}

// Ann's local waits for Bo's goods train to clear the line, and he compensates her in full.
fn local_and_goods(ann: TestClient, bo: TestClient, breakdown_percent: Int) -> Rivals {
  rivals = Rivals([ann, bo], compensation_percent: 100)
  rivals.run_local_and_goods()
  rivals.order("breakdown_percent", breakdown_percent)
  rivals
}

// The place that a train had left when it broke down, and for how long. It has to do so just once.
fn breakdown_of(sheet: Reply, train: Int) -> (Text, Int) {
  delays = "{run_of(sheet, train)}.delays"
  found = List
    .filled_by(sheet.int_at("{delays}.size"), i => "{delays}.{i}")
    .filter(delay => sheet.text_at("{delay}.cause") == "breakdown")
  expect found.size == 1
  (sheet.text_at("{found[0]}.place"), sheet.int_at("{found[0]}.minutes"))
}

fn minutes_late(sheet: Reply, train: Int) -> Int {
  sheet.int_at("{run_of(sheet, train)}.minutes_late")
}

test "where nothing can break down, a trial is the forecast" with scenarios {
  with_server(() => {
    ann = sign_up("ann")
    game = local_and_goods(ann, sign_up("bo"), 0).game
    for trial in [1, 100] {
      sheet = ask(ann, game, trial)
      expect sheet.body == ann.get("{game}/forecast").body
      expect minutes_late(sheet, 1) == 30 and payments_in(sheet) == ["bo to ann 40"]
      expect column(sheet, "companies", "profit") == [126, -120]
    }
  })
}

test "at 100 percent every trial has a breakdown, and the forecast still has none" with scenarios {
  with_server(() => {
    ann = sign_up("ann")
    game = lone_local(ann, sign_up("bo"), 100).game
    var profits = Map<Int, Int>()
    for trial in 1..=100 {
      sheet = ask(ann, game, trial)
      (_, minutes) = breakdown_of(sheet, 1)
      expect sheet.int_at("runs.0.delays.size") == 1 and 10 <= minutes <= 45
      profits[minutes] = sheet.int_at("companies.0.profit")
    }

    expect [10, 30, 45].map(minutes => profits.get(minutes)) == [some(110), some(76), some(51)]
    forecast = ann.get("{game}/forecast")
    expect forecast.int_at("runs.0.delays.size") == 0
    expect forecast.int_at("companies.0.profit") == 126
  })
}

test "at 20 percent some trials have a breakdown, and the rest are the forecast" with scenarios {
  with_server(() => {
    ann = sign_up("ann")
    game = lone_local(ann, sign_up("bo"), 20).game
    forecast = ann.get("{game}/forecast")
    unlucky =
      List.filled_by(100, i => ask(ann, game, i + 1)).filter(sheet => sheet.body != forecast.body)
    expect 5 <= unlucky.size <= 40
    for sheet in unlucky { expect 10 <= breakdown_of(sheet, 1).1 <= 45 }
  })
}

test "a trial's breakdowns are traced and compensated as usual" with scenarios {
  with_server(() => {
    ann = sign_up("ann")
    game = local_and_goods(ann, sign_up("bo"), 100).game
    for trial in 1..=100 {
      sheet = ask(ann, game, trial)
      (a, b) = (breakdown_of(sheet, 1).1, breakdown_of(sheet, 2).1)
      expect minutes_late(sheet, 2) == b and minutes_late(sheet, 1) == 30 + a + b
      expect origins_of(sheet, 1).sorted() == [(1, a), (2, 30 + b)]
      expect payments_in(sheet) == ["bo to ann {refunds_of(sheet, 1) * (30 + b) / (30 + a + b)}"]
    }
  })
}

test "a new timetable meets the same bad luck" with scenarios {
  with_server(() => {
    (ann, bo) = (sign_up("ann"), sign_up("bo"))
    rivals = lone_local(ann, bo, 100)
    noted = breakdown_of(ask(ann, rivals.game, 7), 1)

    expect book(ann, "{rivals.game}/trains/1", "A", ["10:00"], [Stop { place: "B" }]).status()
      == 200
    rivals.run(bo, "goods", 14, "C", ["07:30"])
    sheet = ask(ann, rivals.game, 7)
    expect sheet.int_at("runs.size") == 2 and breakdown_of(sheet, 1) == noted
  })
}

test "a trial is the same for every owner and after a restart, and changes nothing" with scenarios {
  with_server(() => {
    (ann, bo) = (sign_up("ann"), sign_up("bo"))
    rivals = local_and_goods(ann, bo, 100)
    game = rivals.game
    expect ready(bo, game, 1).status() == 200
    before = ann.get(game)

    sheet = ask(ann, game, 3)
    replies = simulate(only: [], () => tasks.map_index(3, i => ask(rivals.owners[i % 2], game, 3)))
    expect sheet.int_at("day") == 1 and replies.all(reply => reply.body == sheet.body)
    kill()
    start([])
    expect ask(bo, game, 3).body == sheet.body

    after = ann.get(game)
    expect after.body == before.body and after.json_at("owners.1.is_ready") == "true"
    expect column(after, "owners", "cash") == [6_600, 6_600]
    expect ann.get("{game}/accounts").int_at("days_run") == 0
    expect ann.get("{game}/days/1").status() == 404

    expect ready(ann, game, 1).json_at("was_dispatched") == "true"
    next = ask(ann, game, 3)
    expect next.int_at("day") == 2 and next.json_at("runs") != sheet.json_at("runs")
  })
}

test "a trial is from 1 to 100, and is otherwise refused as the forecast is" with scenarios {
  with_server(() => {
    (ann, cy) = (sign_up("ann"), sign_up("cy"))
    rivals = Rivals([ann], days: 1)
    for value in ["0", "101", "2.5", "x", "-1", "", "1&trial=2", "99999999999999999999"] {
      for caller in [ann, cy] {
        expect caller.get("{rivals.game}/forecast?trial={value}").status() == 400
      }
    }

    expect ask(anonymous(), rivals.game, 1).status() == 401
    expect ask(cy, rivals.game, 1).status() == 404
    _ = rivals.play(1)
    refused = ask(ann, rivals.game, 1)
    expect refused.status() == 409 and refused.text_at("error") == "season_over"
  })
}

test "without a trial, the forecast ignores its query" with scenarios {
  with_server(() => {
    ann = sign_up("ann")
    path = "{lone_local(ann, sign_up("bo"), 100).game}/forecast"
    for query in ["", "x=1", "x=1&x=2", "trials=x", "x", "&&", "x=%ff", "%ff=1", "x=%zz"] {
      expect (query, ann.get("{path}?{query}").body) == (query, ann.get(path).body)
    }
  })
}
