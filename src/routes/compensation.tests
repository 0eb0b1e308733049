// Days that were worked out by hand: where each delay began, and who pays for it.
import server/scenarios { wait }
import /src/railway/line { Place }
import /src/scenes {
  Rivals, Stop, buy_train, cash, column, origins_of, payments_in, refunds_of, run_of, sign_up,
  with_server,
}

test "a train that has the line is the origin of the delay to one that waits for it"
    with scenarios {
  with_server(() => {
    rivals = Rivals([sign_up("ann"), sign_up("bo")])
    rivals.run_local_and_goods()
    (percent, crowns, hers, his) = each((100, 40, 126, -120), (33, 13, 99, -93), (0, 0, 86, -80))
    rivals.order("compensation_percent", percent)
    forecast = rivals.owners[1].get("{rivals.game}/forecast")
    sheet = rivals.play(1)
    expect sheet.body == forecast.body

    run = run_of(sheet, 1)
    expect sheet.int_at("{run}.minutes_late") == 30 and sheet.int_at("{run}.fares") == 160
    expect sheet.json_at("{run}.origins") == `[{"train":2,"minutes":30}]`
    expect refunds_of(sheet, 1) == 40 and origins_of(sheet, 2).is_empty()
    expect column(sheet, "companies", "minutes_caused") == [0, 30]

    expect payments_in(sheet) == if percent == 0 { [] } else { ["bo to ann {crowns}"] }
    expect column(sheet, "companies", "compensation_paid") == [0, crowns]
    expect column(sheet, "companies", "compensation_received") == [crowns, 0]
    expect column(sheet, "companies", "profit") == [hers, his]
    expect cash(rivals.owners[0], rivals.game) == [6_600 + hers, 6_600 + his]

    rivals.order("compensation_percent", 50)
    expect rivals.owners[0].get("{rivals.game}/days/1").body == sheet.body
  })
}

test "a late start has the origins of the first minutes that the run before lost" with scenarios {
  with_server(() => {
    (ann, bo, cy) = (sign_up("ann"), sign_up("bo"), sign_up("cy"))
    rivals = Rivals([ann, bo, cy], compensation_percent: 100)
    rivals.run(ann, "local", 4, "A", ["08:00", "09:00"])
    rivals.run(bo, "local", 1, "A", ["07:50"])
    rivals.run(cy, "express", 1, "C", ["08:30"])

    sheet = rivals.play(1)
    expect column(sheet, "{run_of(sheet, 1)}.delays", "by") == [2, 3]
    expect origins_of(sheet, 1) == [(3, 14), (2, 10)] and refunds_of(sheet, 1) == 26
    expect sheet.text_at("{run_of(sheet, 1, 1)}.delays.0.cause") == "previous_run"
    expect origins_of(sheet, 1, 1) == [(2, 10), (3, 4)] and refunds_of(sheet, 1, 1) == 18
    expect payments_in(sheet) == ["bo to ann {10 + 12}", "cy to ann {15 + 5}"]
  })
}

test "a queue's delay is traced to the train at its head" with scenarios {
  with_server(() => {
    (ann, bo, cy) = (sign_up("ann"), sign_up("bo"), sign_up("cy"))
    rivals = Rivals(
      [ann, bo, cy],
      [
        Place { name: "A", km: 0, passengers: 100 },
        Place { name: "B", km: 10, siding: 200 },
        Place { name: "H", km: 20 },
        Place { name: "C", km: 30 },
      ],
      compensation_percent: 100,
    )

    rivals.run(cy, "goods", 1, "A", ["07:40"], [Stop { place: "H", minutes: 30 }])
    for at in ["07:55", "08:05"] { rivals.run(bo, "local", 1, "A", [at]) }
    rivals.run(ann, "local", 4, "A", ["08:20"])

    sheet = rivals.play(1)
    expect sheet.text_at("{run_of(sheet, 4)}.delays.0.cause") == "no_room"
    expect origins_of(sheet, 4) == [(1, 50), (3, 20), (2, 5)] and refunds_of(sheet, 4) == 42
    expect origins_of(sheet, 3) == [(1, 60), (2, 10)] and refunds_of(sheet, 3) == 15
    expect column(sheet, "companies", "minutes_caused") == [0, 55, 110]

    // Bo's two trains are rounded down together, and would come to 11 and 2 apart.
    expect payments_in(sheet) == ["cy to ann 28", "bo to ann 14", "cy to bo 12"]
  })
}

test "giving way stays with the train that was given way to, even if it's held" with scenarios {
  with_server(() => {
    (ann, bo, cy) = (sign_up("ann"), sign_up("bo"), sign_up("cy"))
    rivals = Rivals([ann, bo, cy], compensation_percent: 100)
    rivals.run(ann, "local", 4, "A", ["08:10"])
    rivals.run(bo, "goods", 14, "A", ["08:00"])
    rivals.run(cy, "goods", 1, "C", ["07:55"])

    sheet = rivals.play(1)
    expect origins_of(sheet, 3) == [(2, 50), (1, 5)] and origins_of(sheet, 2) == [(1, 40), (3, 10)]
    expect refunds_of(sheet, 3) == 0 and refunds_of(sheet, 2) == 0 and payments_in(sheet).is_empty()
  })
}

test "a canceled run has origins too" with scenarios {
  with_server(() => {
    (ann, bo) = (sign_up("ann"), sign_up("bo"))
    rivals = Rivals([ann, bo], compensation_percent: 100)
    rivals.run(ann, "local", 1, "A", ["23:05", "23:55"])
    rivals.run(bo, "goods", 14, "C", ["22:30"])

    sheet = rivals.play(1)
    expect origins_of(sheet, 1) == [(2, 25)] and refunds_of(sheet, 1) == 8
    expect sheet.json_at("{run_of(sheet, 1, 1)}.is_canceled") == "true"
    expect origins_of(sheet, 1, 1) == [(2, 5)]
    expect column(sheet, "companies", "minutes_caused") == [0, 30]
    expect payments_in(sheet) == ["bo to ann 8"]
  })
}

test "a train with the line to itself is the origin of all of its own delay" with scenarios {
  with_server(() => {
    ann = sign_up("ann")
    rivals = Rivals([ann, sign_up("bo")], compensation_percent: 100)
    rivals.order("breakdown_percent", 100)
    rivals.run(ann, "local", 4, "A", ["08:00", "08:50"])

    sheet = rivals.play(1)
    for nth, late in column(sheet, "runs", "minutes_late") {
      expect origins_of(sheet, 1, nth) == [(1, late)] and refunds_of(sheet, 1, nth) > 0
    }

    expect column(sheet, "companies", "minutes_caused") == [0] and payments_in(sheet).is_empty()
  })
}

test "a company pays in full, even into debt, and keeps its pledge" with scenarios {
  with_server(() => {
    (ann, bo) = (sign_up("ann"), sign_up("bo"))
    rivals = Rivals([ann, bo], days: 1, compensation_percent: 100)
    rivals.run_local_and_goods()
    for _ in 0..2 { _ = buy_train(bo, rivals.game, "goods", 8) }
    pledge = `{"place":"B","metres":300,"crowns":1000}`
    expect bo.post("{rivals.game}/pledges", pledge).status() == 200
    if each(true, false) { _ = rivals.play(1) } else { wait(15h) }

    shown = bo.get(rivals.game)
    expect shown.int_at("owners.1.cash") == -120
    expect shown.json_at("places.1.next_work.pledges") == `[{"company":"bo rail","crowns":1000}]`
    expect shown.json_at("final_standings")
      == `[{"company":"ann rail","worth":9276,"position":1},{"company":"bo rail","worth":7630,"position":2}]`
  })
}
