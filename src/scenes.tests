// What the tests of the whole server share. They run the real `main` on a simulated network, disk
// and clock.
import json
import server/scenarios { Reply, TestClient, anonymous, as_user }
import ./main
import ./railway/line { Line, Place }

pub fn with_server(scene: fn()) { scenarios.run(main.main, scene) }

pub fn sign_up(name: Str) -> TestClient {
  as_user(name).with_login(anonymous().post("/join", "name={name}&password={name}+password", :form))
}

pub fn log_in(name: Str) -> TestClient {
  as_user(name)
    .with_login(anonymous().post("/login", "name={name}&password={name}+password", :form))
}

// A line that's easy to work out by hand. A local train takes a minute for each km.
pub const test_line: Line = [
  Place { name: "Foot", km: 0, passengers: 60, tonnes: 60 },
  Place { name: "Halt", km: 10, passengers: 30 },
  Place { name: "Loop", km: 20, siding: 100 },
  Place { name: "Top", km: 40, passengers: 60, tonnes: 60 },
]

pub const short_line: Line = [
  Place { name: "A", km: 0, passengers: 100 },
  Place { name: "B", km: 20, siding: 200 },
  Place { name: "C", km: 40 },
]

// Starts a game, and returns its path.
pub fn start_game(host: TestClient, places: Line = test_line, days: Int = 10) -> Text {
  body = json.object()
    .put("name", "{host.name}'s hills")
    .put("company", "{host.name} rail")
    .put("days", days)
    .put("night_hour", 0)
    .put("places", places)
  "/games/{host.post("/games", body.finish()).text_at("id")}"
}

pub fn invite(host: TestClient, game: Str, name: Str) -> Reply {
  host.post("{game}/invitations", json.object().put("name", name).finish())
}

pub fn join(guest: TestClient, game: Str) -> Reply {
  guest.post("{game}/join", json.object().put("company", "{guest.name} rail").finish())
}

pub fn add_owner(host: TestClient, game: Str, guest: TestClient) {
  expect invite(host, game, guest.name).status() == 204 and join(guest, game).status() == 201
}

// Buys a local train that's 100 m long for 3,400 crowns, and returns its path.
pub fn buy_local(owner: TestClient, game: Str) -> Text {
  body = json.object().put("name", "{owner.name}'s local").put("kind", "local").put("wagons", 4)
  "{game}/trains/{owner.post("{game}/trains", body.finish()).int_at("number")}"
}

// Buys such a train, and books it to leave once a day and stop everywhere.
pub fn run_local(owner: TestClient, game: Str, from: Str, at: Str) {
  body = `{"from":"FROM","departures":[{"at":"AT","stops":[{"place":"Halt"},{"place":"Loop"}]}]}`
  path = "{buy_local(owner, game)}/timetable"
  expect owner.put(path, body.replace("FROM", from).replace("AT", at)).status() == 200
}

// Books a train to leave once a day, with no stops.
pub fn book(owner: TestClient, train: Str, from: Str, at: Str) -> Reply {
  body = `{"from":"FROM","departures":[{"at":"AT"}]}`
  owner.put("{train}/timetable", body.replace("FROM", from).replace("AT", at))
}

pub fn ready(owner: TestClient, game: Str, day: Int) -> Reply {
  owner.post("{game}/ready", json.object().put("day", day).finish())
}
