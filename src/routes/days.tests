import tasks
import server/scenarios { TestClient, becomes_true, kill, move_clock, start, wait }
import /src/scenes { Rivals, add_owner, ready, run_local, sign_up, start_game, with_server }

// Ann's train leaves Foot at 08:00 and Bo's leaves Top at 08:05, so that Ann's waits for his at
// Loop. Nothing breaks down.
fn two_locals(ann: TestClient, bo: TestClient) -> Text {
  game = Rivals([ann, bo], scenes.test_line).game
  run_local(ann, game, "Foot", "08:00")
  run_local(bo, game, "Top", "08:05")
  game
}

// The days that have been run, and then each owner's cash.
fn books(owner: TestClient, game: Str) -> (Int, Int, Int) {
  shown = owner.get(game)
  (shown.int_at("days_run"), shown.int_at("owners.0.cash"), shown.int_at("owners.1.cash"))
}

// Ann carries 120 for 40 km and 60 for 30 km, which is 132 in fares. She refunds 1 for her late
// minute, and pays 20 + 15 to run. Bo takes 96 + 12, and also pays 20 + 15.
fn books_after(days: Int) -> (Int, Int, Int) { (days, 6_600 + 96 * days, 6_600 + 73 * days) }

test "a day is run and paid each midnight" with scenarios {
  with_server(() => {
    ann = sign_up("ann")
    game = two_locals(ann, sign_up("bo"))
    expect ann.get(game).text_at("next_night") == "2027-03-02T00:00:00.000Z"
    wait(14h)
    expect books(ann, game) == books_after(0)
    wait(1h)
    expect books(ann, game) == books_after(1)
    wait(24h)
    expect books(ann, game) == books_after(2)
  })
}

test "nights that were missed in an outage are made up" with scenarios {
  with_server(() => {
    ann = sign_up("ann")
    game = two_locals(ann, sign_up("bo"))
    kill()
    move_clock(24h * 3)
    start([])
    wait(1m)
    expect books(ann, game) == books_after(3)
  })
}

test "whatever fails during the night, the day is paid exactly once" with scenarios {
  with_server(() => {
    ann = sign_up("ann")
    game = two_locals(ann, sign_up("bo"))
    simulate(() => {
      move_clock(15h)
      wait(5s)
    })

    expect becomes_true(5m, () => books(ann, game).0 > 0)
    wait(5s)
    expect books(ann, game) == books_after(1)
  })
}

test "a season ends after its last day, and then no more moves can be made" with scenarios {
  with_server(() => {
    ann = sign_up("ann")
    created = ann.post("/games", `{"name":"Short","company":"Co","days":2,"night_hour":21}`)
    expect created.text_at("next_night") == "2027-03-01T21:00:00.000Z"
    game = "/games/{created.text_at("id")}"
    train = scenes.buy_local(ann, game)
    move_clock(24h * 5)
    wait(1m)

    shown = ann.get(game)
    expect shown.int_at("days_run") == 2 and shown.json_at("next_night") == "null"
    expect shown.int_at("owners.0.worth") == 6_600 + 2_550
    for reply in [
      ann.delete(train),
      ready(ann, game, 3),
      ann.put("{train}/timetable", `{"from":"Aberlyn","departures":[]}`),
      ann.post("{game}/trains", `{"name":"Tub","kind":"goods","wagons":1}`),
      ann.post("{game}/pledges", `{"place":"Summit","metres":200,"crowns":1}`),
    ] {
      expect reply.text_at("error") == "season_over"
    }

    expect ann.post("{game}/leave", "").status() == 204
  })
}

test "a report has the earnings, the actual times, and who held up whom" with scenarios {
  with_server(() => {
    (ann, bo) = (sign_up("ann"), sign_up("bo"))
    game = two_locals(ann, bo)
    expect bo.get("{game}/days/1").status() == 404
    wait(15h)

    sheet = bo.get("{game}/days/1")
    expect sheet.json_at("companies.0")
      == `{"company":"ann rail","fares":132,"refunds":1,"costs":35,"compensation_paid":0,"compensation_received":0,"profit":96,"minutes_late":1,"minutes_inflicted":0,"minutes_caused":0}`
    expect sheet.int_at("companies.1.minutes_inflicted") == 1
    expect sheet.text_at("hold_ups.0.account")
      == "No. 2 bo's local held up No. 1 ann's local for 1 minute."
    expect sheet.json_at("runs.0.times.2")
      == `{"place":"Loop","booked_arrival":"08:22","booked_departure":"08:24","arrival":"08:22","departure":"08:25"}`
    expect sheet.json_at("runs.0.delays")
      == `[{"at":"08:24","minutes":1,"place":"Loop","cause":"single_track","by":2,"account":"Held at Loop while No. 2 bo's local had the single track."}]`

    expect sign_up("cy").get("{game}/days/1").status() == 404
    expect ann.post("{game}/leave", "").status() == 204
    kill()
    start([])
    expect bo.get("{game}/days/1").body == sheet.body
  })
}

test "a canceled run has its delays, but no actual times" with scenarios {
  with_server(() => {
    ann = sign_up("ann")
    game = start_game(ann)
    run_local(ann, game, "Foot", "23:50")
    run_local(ann, game, "Foot", "23:55")
    wait(15h)

    sheet = ann.get("{game}/days/1")
    expect sheet.json_at("runs.1.is_canceled") == "true"
      and sheet.int_at("runs.1.minutes_late") == 5
    expect sheet.json_at("runs.1.times.0.departure") == "null"
    expect sheet.int_at("companies.0.minutes_inflicted") == 0
  })
}

test "two games with the same seed have the same breakdowns" with scenarios {
  with_server(() => {
    (ann, bo) = (sign_up("ann"), sign_up("bo"))
    games = [7, 7, 8].map(seed => {
      game = two_locals(ann, bo)
      _ = ann.patch("{game}/orders", "\{\"breakdown_percent\":100,\"seed\":{seed}}")
      game
    })

    wait(15h)
    bodies = games.map(game => ann.get("{game}/days/1").body)
    expect bodies[0].contains("Broke down") and bodies[0] == bodies[1] and bodies[0] != bodies[2]
  })
}

test "until its host chooses a seed, each game has breakdowns of its own" with scenarios {
  with_server(() => {
    (ann, bo) = (sign_up("ann"), sign_up("bo"))
    games = [two_locals(ann, bo), two_locals(ann, bo)]
    for game in games { _ = ann.patch("{game}/orders", `{"breakdown_percent":100}`) }
    wait(15h)
    bodies = games.map(game => ann.get("{game}/days/1").body)
    expect bodies.all(body => body.contains("Broke down")) and bodies[0] != bodies[1]
  })
}

test "a day is run early once every owner is ready, and the night then runs the next"
    with scenarios {
  with_server(() => {
    (ann, bo) = (sign_up("ann"), sign_up("bo"))
    game = two_locals(ann, bo)
    expect ready(ann, game, 1).json_at("was_dispatched") == "false"
    expect ann.post("{game}/ready", `{"day":1,"is_ready":false}`).status() == 200
    expect ready(bo, game, 1).json_at("was_dispatched") == "false"
    expect ready(ann, game, 1).json_at("was_dispatched") == "true"
    expect ready(ann, game, 1).text_at("error") == "other_day"
    expect ready(ann, game, 2).json_at("was_dispatched") == "false"
    expect books(ann, game) == books_after(1)

    wait(15h)
    expect books(ann, game) == books_after(2)
    expect ann.get(game).json_at("owners.0.is_ready") == "false"
  })
}

fn is_ready(owner: TestClient, game: Str, seat: Int) -> Bool {
  owner.get(game).json_at("owners.{seat}.is_ready") == "true"
}

test "a rival can't change their plans and run the day on an earlier agreement" with scenarios {
  with_server(() => {
    (ann, bo) = (sign_up("ann"), sign_up("bo"))
    game = start_game(ann, scenes.short_line)
    add_owner(ann, game, bo)
    (hers, his) = (scenes.buy_local(ann, game), scenes.buy_local(bo, game))
    expect scenes.book(ann, hers, "A", ["08:00"]).status() == 200
    expect scenes.book(bo, his, "A", ["12:00"]).status() == 200
    expect ready(ann, game, 1).status() == 200

    expect scenes.book(bo, his, "A", ["07:59"]).status() == 200
    expect ready(bo, game, 1).json_at("was_dispatched") == "false"
    expect not is_ready(ann, game, 0)
    expect ready(ann, game, 1).json_at("was_dispatched") == "true"
  })
}

test "readiness lapses when the plans change, and outlasts other moves" with scenarios {
  with_server(() => {
    (ann, bo, cy, di) = (sign_up("ann"), sign_up("bo"), sign_up("cy"), sign_up("di"))
    game = start_game(ann, scenes.short_line)
    for guest in [bo, cy] { add_owner(ann, game, guest) }
    expect ready(ann, game, 1).status() == 200

    train = scenes.buy_local(bo, game)
    expect bo.post("{game}/pledges", `{"place":"B","metres":300,"crowns":1000}`).status() == 200
    expect scenes.book(bo, train, "B", ["08:00"]).status() == 400
    expect bo.patch("{game}/orders", `{"breakdown_percent":5}`).status() == 403
    add_owner(ann, game, di)
    expect is_ready(ann, game, 0)

    for move in 0..5 {
      expect ready(ann, game, 1).status() == 200 and is_ready(ann, game, 0)
      reply = match move {
        0 => bo.post("{game}/pledges", `{"place":"B","metres":300,"crowns":2500}`)
        1 => bo.delete(train)
        2 => ann.patch("{game}/orders", `{"breakdown_percent":5}`)
        3 => cy.post("{game}/leave", "")
        else => di.delete("/me")
      }

      expect reply.status() < 300 and not is_ready(ann, game, 0)
    }
  })
}

test "once an account is deleted, no day is run on its owner's readiness" with scenarios {
  with_server(() => {
    (ann, bo, cy) = (sign_up("ann"), sign_up("bo"), sign_up("cy"))
    game = two_locals(ann, bo)
    add_owner(ann, game, cy)
    for owner in [ann, bo] { expect ready(owner, game, 1).status() == 200 }
    simulate(only: [], () => {
      expect bo.delete("/me").status() == 204
      expect ready(cy, game, 1).json_at("was_dispatched") == "false"
    })
  })
}

test "when plans change just as the last owner is ready, no day is run on the new ones"
    with scenarios {
  with_server(() => {
    (ann, bo) = (sign_up("ann"), sign_up("bo"))
    game = two_locals(ann, bo)
    expect ready(bo, game, 1).status() == 200
    replies = simulate(only: [], () => tasks.map_index(2, i => {
      if i == 0 {
        ready(ann, game, 1)
      } else {
        scenes.book(ann, "{game}/trains/1", "Top", ["08:04"])
      }
    }))

    expect replies.all(reply => reply.status() == 200) and not is_ready(bo, game, 1)
    expect books(ann, game) == books_after(Int(replies[0].json_at("was_dispatched") == "true"))
  })
}

test "whatever fails, owners who are ready at once and then retry run only that day"
    with scenarios {
  with_server(() => {
    players = [sign_up("ann"), sign_up("bo")]
    game = two_locals(players[0], players[1])
    _ = simulate(() => tasks.map_index(3, i => ready(players[i % 2], game, 1)))
    for player in players { _ = ready(player, game, 1) }
    expect books(players[0], game) == books_after(1)
    expect players[0].get("{game}/days/1").int_at("runs.size") == 2
  })
}

test "a forecast is the day as it would go with no breakdowns, and changes nothing" with scenarios {
  with_server(() => {
    (ann, bo) = (sign_up("ann"), sign_up("bo"))
    game = two_locals(ann, bo)
    _ = ann.patch("{game}/orders", `{"breakdown_percent":100}`)
    expected = bo.get("{game}/forecast").body
    expect books(ann, game) == books_after(0)

    _ = ann.patch("{game}/orders", `{"breakdown_percent":0}`)
    wait(15h)
    expect bo.get("{game}/days/1").body == expected
  })
}

// Trains 1 and 2 are both on the route of train 3, which is too long to wait at Loop.
fn hold_ups_behind(first: TestClient, second: TestClient, host: TestClient, game: Str) -> Text {
  run_local(first, game, "Foot", "08:00")
  run_local(second, game, "Foot", "08:25")
  goods = scenes.buy_train(host, game, "goods", 9, "Tub")
  expect scenes.book(host, goods, "Foot", ["08:26"]).status() == 200
  host.get("{game}/forecast").json_at("hold_ups")
}

test "the same trains get the same blame, whichever owner is the host" with scenarios {
  with_server(() => {
    (ann, bo) = (sign_up("ann"), sign_up("bo"))
    hold_ups = [(ann, bo), (bo, ann)].map(((host, guest)) => {
      game = start_game(host)
      add_owner(host, game, guest)
      hold_ups_behind(ann, bo, host, game)
    })

    expect hold_ups[0].contains("held up No. 3 Tub") and hold_ups[0] == hold_ups[1]
  })
}
