import json
import tasks
import server/scenarios { Reply, TestClient }
import /src/railway/line { Line, Place }
import /src/scenes {
  Rivals, add_owner, buy_local, cash, is_refused, sign_up, start_game, with_server,
}

fn put_up(owner: TestClient, game: Str, place: Str, metres: Int, crowns: Int) -> Reply {
  body = json.object().put("place", place).put("metres", metres).put("crowns", crowns)
  owner.post("{game}/pledges", body.finish())
}

test "two owners pool their money for a new siding" with scenarios {
  with_server(() => {
    (ann, bo) = (sign_up("ann"), sign_up("bo"))
    game = start_game(ann)
    add_owner(ann, game, bo)
    expect put_up(ann, game, "Halt", 200, 4_000).json_at("next_work")
      == `{"metres":200,"price":6000,"pledges":[{"company":"ann rail","crowns":4000}]}`
    expect put_up(bo, game, "Halt", 200, 2_001).text_at("error") == "too_much"

    built = put_up(bo, game, "Halt", 200, 2_000)
    expect built.int_at("siding") == 200
    expect built.json_at("next_work") == `{"metres":300,"price":2500,"pledges":[]}`

    // A repeat isn't taken as a pledge for the extension.
    expect put_up(bo, game, "Halt", 200, 2_000).text_at("error") == "other_work"
    expect cash(ann, game) == [6_000, 8_000]
  })
}

test "a pledge can't be spent on anything else, until it's taken back" with scenarios {
  with_server(() => {
    ann = sign_up("ann")
    game = start_game(ann)
    _ = buy_local(ann, game)
    expect put_up(ann, game, "Halt", 200, 5_000).status() == 200
    expect put_up(ann, game, "Loop", 200, 2_000).text_at("error") == "not_enough_cash"
    expect put_up(ann, game, "Halt", 200, 0).int_at("next_work.pledges.size") == 0
    expect cash(ann, game) == [6_600]
    expect put_up(ann, game, "Loop", 200, 2_500).int_at("siding") == 200
  })
}

test "nothing is built at a yard, or past the longest train" with scenarios {
  with_server(() => {
    ann = sign_up("ann")
    places = `[{"name":"A","km":0},{"name":"B","km":1,"siding":550},{"name":"C","km":2}]`
    body = `{"name":"Spur","company":"Co","places":PLACES}`.replace("PLACES", places)
    game = "/games/{ann.post("/games", body).text_at("id")}"
    expect put_up(ann, game, "B", 600, 2_500).json_at("next_work") == "null"
    for place in ["A", "B", "C"] {
      expect put_up(ann, game, place, 200, 1).text_at("error") == "no_work"
    }

    expect put_up(ann, game, "D", 200, 1).status() == 400
    expect put_up(ann, game, "B", 600, -1).status() == 400
  })
}

test "when two owners finish a pool at once, only one of them pays" with scenarios {
  with_server(() => {
    owners = [sign_up("ann"), sign_up("bo")]
    game = start_game(owners[0])
    add_owner(owners[0], game, owners[1])
    statuses = simulate(
      only: [],
      () => tasks.map_index(2, i => put_up(owners[i], game, "Loop", 200, 2_500).status()),
    )
    expect statuses.sorted() == [200, 409] and cash(owners[0], game).sorted() == [7_500, 10_000]
  })
}

test "an owner in debt can lower a pledge and run their trains, but can't spend" with scenarios {
  with_server(() => {
    ann = sign_up("ann")
    deserted: Line = scenes.short_line.map(place => Place { ..place, passengers: 0 })
    rivals = Rivals([ann], deserted)
    game = rivals.game
    rivals.run(ann, "express", 12, "A", ["08:00"])
    expect put_up(ann, game, "B", 300, 1_700).status() == 200 and cash(ann, game) == [0]
    _ = rivals.play(1)
    expect cash(ann, game) == [-62]

    expect is_refused(put_up(ann, game, "B", 300, 1_701), 409, "not_enough_cash")
    purchase = ann.post("{game}/trains", `{"name":"Tub","kind":"goods","wagons":1}`)
    expect is_refused(purchase, 409, "not_enough_cash")
    expect put_up(ann, game, "B", 300, 1_690).status() == 200 and cash(ann, game) == [-52]

    expect rivals.play(2).json_at("runs.0.is_canceled") == "false"
    expect cash(ann, game) == [-114]
  })
}

test "a pledge can name its place in any case" with scenarios {
  with_server(() => {
    ann = sign_up("ann")
    game = start_game(ann, line.the_hills)
    expect put_up(ann, game, "sUMMIT", 200, 100).status() == 200

    shown = ann.get(game)
    expect shown.text_at("places.5.name") == "Summit"
    expect shown.json_at("places.5.next_work.pledges") == `[{"company":"ann rail","crowns":100}]`
  })
}
