import tasks
import server/scenarios
import /src/scenes { add_owner, buy_local, is_refused, sign_up, start_game, with_server }

test "a train costs its price, and sells for three quarters of it" with scenarios {
  with_server(() => {
    ann = sign_up("ann")
    game = start_game(ann)
    train = buy_local(ann, game)
    expect ann.get(game).int_at("owners.0.cash") == 10_000 - 3_400

    too_dear = ann.post("{game}/trains", `{"name":"Flyer","kind":"express","wagons":8}`)
    expect too_dear.text_at("error") == "not_enough_cash"
    expect ann.delete(train).status() == 204 and ann.delete(train).status() == 404
    expect ann.get(game).int_at("owners.0.cash") == 10_000 - 3_400 + 2_550
    expect buy_local(ann, game) == "{game}/trains/2"
  })
}

test "an owner has at most four trains" with scenarios {
  with_server(() => {
    ann = sign_up("ann")
    game = start_game(ann)
    replies =
      List.filled_by(5, _ => ann.post("{game}/trains", `{"name":"Tub","kind":"goods","wagons":1}`))
    expect replies[3].status() == 201 and replies[4].text_at("error") == "too_many"
  })
}

test "two purchases at once can't spend the same money" with scenarios {
  with_server(() => {
    ann = sign_up("ann")
    game = start_game(ann)
    flyer = `{"name":"Flyer","kind":"express","wagons":8}`
    statuses =
      simulate(only: [], () => tasks.map_index(2, _ => ann.post("{game}/trains", flyer).status()))
    expect statuses.sorted() == [201, 409]
  })
}

test "a rival can see a train's timetable, but can't change it or sell the train" with scenarios {
  with_server(() => {
    (ann, bo) = (sign_up("ann"), sign_up("bo"))
    game = start_game(ann)
    add_owner(ann, game, bo)
    train = buy_local(ann, game)
    body = `{"from":"Top","departures":[{"at":"06:30","stops":[{"place":"Halt","minutes":3}]}]}`
    expect ann.put("{train}/timetable", body).status() == 200
    expect bo.get("{game}/trains").json_at("trains.0.timetable") == body
    expect bo.put("{train}/timetable", body).status() == 403 and bo.delete(train).status() == 403
  })
}

test "a timetable that can't be kept is refused, with the reason" with scenarios {
  with_server(() => {
    ann = sign_up("ann")
    path = "{buy_local(ann, start_game(ann))}/timetable"
    for (body, reason) in [
      (`{"from":"Loop","departures":[]}`, "one end of the line"),
      (`{"from":"Top","departures":[{"at":"24:00"}]}`, "departures[0].at"),
      (`{"from":"Top","departures":[{"at":"06:00","stops":[{"place":"Oz"}]}]}`, "stops[0].place"),
      (`{"from":"Top","departures":[{"at":"06:00","stops":[{"place":"Foot"}]}]}`, "bad_stop"),
      (`{"from":"Top","departures":[{"at":"06:00"},{"at":"06:45"}]}`, "2 is 5 min too soon"),
    ] {
      reply = ann.put(path, body)
      expect reply.status() == 400 and reply.contains(reason)
    }
  })
}

test "a timetable can name its places in any case, and is shown with their own" with scenarios {
  with_server(() => {
    ann = sign_up("ann")
    path = "{buy_local(ann, start_game(ann, line.the_hills))}/timetable"
    once = `{"from":"HIGHCROSS","departures":[{"at":"08:00","stops":[{"place":"summit"}]}]}`
    booked = ann.put(path, once)
    expect booked.status() == 200 and booked.text_at("timetable.from") == "Highcross"
    expect booked.text_at("timetable.departures.0.stops.0.place") == "Summit"

    twice = once.replace(`{"place":"summit"}`, `{"place":"summit"},{"place":"Summit"}`)
    expect is_refused(ann.put(path, twice), 400, "bad_stop")
  })
}
