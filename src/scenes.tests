// What the tests of the whole server share. They run the real `main` on a simulated network, disk
// and clock.
import json
import server/scenarios { Reply, TestClient, anonymous, as_user }
import ./main
import ./railway/line { Line, Place }

pub fn with_server(scene: fn()) { scenarios.run(main.main, scene) }

pub fn sign_up(name: Str) -> TestClient {
  as_user(name).with_login(anonymous().post("/join", "name={name}&password={name}+password", :form))
}

pub fn log_in(name: Str) -> TestClient {
  as_user(name)
    .with_login(anonymous().post("/login", "name={name}&password={name}+password", :form))
}

// A line that's easy to work out by hand. A local train takes a minute for each km.
pub const test_line: Line = [
  Place { name: "Foot", km: 0, passengers: 60, tonnes: 60 },
  Place { name: "Halt", km: 10, passengers: 30 },
  Place { name: "Loop", km: 20, siding: 100 },
  Place { name: "Top", km: 40, passengers: 60, tonnes: 60 },
]

// A simpler one, with a siding halfway and passengers only at the yards.
pub const short_line: Line = [
  Place { name: "A", km: 0, passengers: 100 },
  Place { name: "B", km: 20, siding: 200 },
  Place { name: "C", km: 40, passengers: 100 },
]

// Starts a game, and returns its path.
pub fn start_game(host: TestClient, places: Line = test_line, days: Int = 10) -> Text {
  body = json.object()
    .put("name", "{host.name}'s hills")
    .put("company", "{host.name} rail")
    .put("days", days)
    .put("night_hour", 0)
    .put("places", places)
  "/games/{host.post("/games", body.finish()).text_at("id")}"
}

pub fn invite(host: TestClient, game: Str, name: Str) -> Reply {
  host.post("{game}/invitations", json.object().put("name", name).finish())
}

pub fn join(guest: TestClient, game: Str) -> Reply {
  guest.post("{game}/join", json.object().put("company", "{guest.name} rail").finish())
}

pub fn add_owner(host: TestClient, game: Str, guest: TestClient) {
  expect invite(host, game, guest.name).status() == 204 and join(guest, game).status() == 201
}

// Returns the train's path.
pub fn buy_train(owner: TestClient, game: Str, kind: Str, wagons: Int, name: Str = "Tank") -> Text {
  body = json.object().put("name", name).put("kind", kind).put("wagons", wagons)
  "{game}/trains/{owner.post("{game}/trains", body.finish()).int_at("number")}"
}

// Buys a local train that's 100 m long for 3,400 crowns, and returns its path.
pub fn buy_local(owner: TestClient, game: Str) -> Text {
  buy_train(owner, game, "local", 4, "{owner.name}'s local")
}

pub data Stop { place: Text, minutes: Int? = none }  // With none, the server's default applies.
data Departure is json.Json { at: Text, stops: List<Stop>? }

// Books a train to make the same stops on every run.
pub fn book(
  owner: TestClient,
  train: Str,
  from: Str,
  times: [Text],
  stops: List<Stop>? = none,
) -> Reply {
  plan = json.object().put("from", from).put("departures", times.map(at => Departure { at, stops }))
  owner.put("{train}/timetable", plan.finish())
}

// Buys a local train, and books it to leave once a day and stop everywhere on `test_line`.
pub fn run_local(owner: TestClient, game: Str, from: Str, at: Str) {
  stops: List<Stop> = [Stop { place: "Halt" }, Stop { place: "Loop" }]
  expect book(owner, buy_local(owner, game), from, [at], stops).status() == 200
}

pub fn ready(owner: TestClient, game: Str, day: Int) -> Reply {
  owner.post("{game}/ready", json.object().put("day", day).finish())
}

pub fn is_refused(reply: Reply, status: Int, code: Str) -> Bool {
  reply.status() == status and reply.text_at("error") == code
}

// Each owner's cash, in the order that they joined.
pub fn cash(owner: TestClient, game: Str) -> List<Int> { column(owner.get(game), "owners", "cash") }

// A game and its owners, of whom the first is the host.
pub data Rivals { game: Text, owners: List<TestClient> }

// Starts a game in which nothing breaks down.
pub fn Rivals.new(
  owners: [TestClient],
  places: Line = short_line,
  days: Int = 10,
  compensation_percent: Int = 0,
) -> Rivals {
  game = start_game(owners[0], places, days)
  for guest in owners[1..] { add_owner(owners[0], game, guest) }
  rivals = Rivals { game, owners }
  rivals.order("breakdown_percent", 0)
  rivals.order("compensation_percent", compensation_percent)
  rivals
}

pub fn Rivals.order(self, name: Str, value: Int) {
  expect @owners[0].patch("{@game}/orders", json.object().put(name, value).finish()).status() == 200
}

// Buys a train and books it.
pub fn Rivals.run(
  self,
  owner: TestClient,
  kind: Str,
  wagons: Int,
  from: Str,
  times: [Text],
  stops: List<Stop>? = none,
) {
  expect book(owner, buy_train(owner, @game, kind, wagons), from, times, stops).status() == 200
}

// The second owner's goods train is too long for `short_line`'s siding, so the host's local waits
// until it has cleared the whole line.
pub fn Rivals.run_local_and_goods(self) {
  @run(@owners[0], "local", 4, "A", ["08:00"])
  @run(@owners[1], "goods", 14, "C", ["07:30"])
}

// Runs the day, and returns its report.
pub fn Rivals.play(self, day: Int) -> Reply {
  for owner in @owners { expect ready(owner, @game, day).status() == 200 }
  @owners[0].get("{@game}/days/{day}")
}

// One field of each item in a list.
pub fn column(reply: Reply, list: Str, field: Str) -> List<Int> {
  List.filled_by(reply.int_at("{list}.size"), i => reply.int_at("{list}.{i}.{field}"))
}

// The path in a report of a train's first run, or of a later one.
pub fn run_of(sheet: Reply, train: Int, nth: Int = 0) -> Text {
  trains = column(sheet, "runs", "train")
  "runs.{List.filled_by(trains.size, i => i).filter(i => trains[i] == train)[nth]}"
}

// Each origin, as its train and its minutes.
pub fn origins_of(sheet: Reply, train: Int, nth: Int = 0) -> List<(Int, Int)> {
  path = "{run_of(sheet, train, nth)}.origins"
  (trains, minutes) = (column(sheet, path, "train"), column(sheet, path, "minutes"))
  List.filled_by(trains.size, i => (trains[i], minutes[i]))
}

pub fn refunds_of(sheet: Reply, train: Int, nth: Int = 0) -> Int {
  sheet.int_at("{run_of(sheet, train, nth)}.refunds")
}

// The payments, as in "bo to ann 40".
pub fn payments_in(reply: Reply) -> List<Text> {
  List.filled_by(reply.int_at("compensation.size"), i => {
    (from, to) = (reply.text_at("compensation.{i}.from"), reply.text_at("compensation.{i}.to"))
    "{from} to {to} {reply.int_at("compensation.{i}.crowns")}".replace(" rail", "")
  })
}
