// older_data.tests also compares the season's accounts with the reports of generated games.
import server/scenarios { kill, start }
import /src/scenes { Rivals, add_owner, buy_train, column, payments_in, sign_up, with_server }

test "the accounts add up the season so far, and keep a company that has left" with scenarios {
  with_server(() => {
    (ann, bo) = (sign_up("ann"), sign_up("bo"))
    rivals = Rivals([ann, bo], compensation_percent: 100)
    rivals.run_local_and_goods()
    path = "{rivals.game}/accounts"
    expect bo.get(path).body == `{"days_run":0,"companies":[],"compensation":[]}`

    for i, percent in [0, 100, 33] {
      rivals.order("compensation_percent", percent)
      _ = rivals.play(i + 1)
    }

    expect bo.post("{rivals.game}/leave", "").status() == 204
    kill()
    start([])

    accounts = ann.get(path)
    expect accounts.int_at("days_run") == 3 and accounts.int_at("companies.size") == 2
    expect accounts.json_at("companies.0")
      == `{"company":"ann rail","fares":480,"refunds":120,"costs":102,"compensation_paid":0,`
        + `"compensation_received":53,"profit":311,"minutes_late":90,"minutes_inflicted":0,"minutes_caused":0}`
    expect accounts.json_at("companies.1")
      == `{"company":"bo rail","fares":0,"refunds":0,"costs":240,"compensation_paid":53,`
        + `"compensation_received":0,"profit":-293,"minutes_late":0,"minutes_inflicted":90,"minutes_caused":90}`
    expect accounts.json_at("compensation") == `[{"from":"bo rail","to":"ann rail","crowns":53}]`
    expect payments_in(ann.get("{rivals.game}/days/2")) == ["bo to ann 40"]
    expect bo.get(path).status() == 404
  })
}

test "the accounts go by name, with the highest profit first and then by name" with scenarios {
  with_server(() => {
    (ann, bo, cy, di) = (sign_up("ann"), sign_up("bo"), sign_up("cy"), sign_up("di"))
    var rivals = Rivals([cy, bo, ann], compensation_percent: 100)
    rivals.run(bo, "goods", 14, "C", ["07:30"])
    for owner in [cy, ann] { _ = buy_train(owner, rivals.game, "local", 1) }
    _ = rivals.play(1)

    expect bo.post("{rivals.game}/leave", "").status() == 204
    add_owner(cy, rivals.game, di)
    rivals.owners = [cy, ann, di]
    rivals.run(di, "local", 4, "A", ["08:00"])
    _ = rivals.play(2)

    accounts = di.get("{rivals.game}/accounts")
    expect column(accounts, "companies", "profit") == [126, 0, 0, -80]
    expect [0, 1, 2, 3].map(i => accounts.text_at("companies.{i}.company"))
      == ["di rail", "ann rail", "cy rail", "bo rail"]
  })
}
