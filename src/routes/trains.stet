// The trains of a game, and their timetables. Every owner can see them all, so as to plan around
// their rivals.
import error
import json { Json }
import server/http { Created, Reply, Request, Response, SignedIn }
import server/verbs { Verbs }
import /src/game { Game, Owner, Train }
import /src/names { Name }
import /src/railway/line { Directory, Heading, Line }
import /src/railway/stock { Kind, Stock, Wagons }
import /src/railway/timetable { Departure, Stop, StopMinutes, Timetable, clock, max_departures }
import /src/state { database }

pub fn add_routes(edit router: http.Router<Text>) {
  router.read("GET /games/:id/trains", list)
  router.write("POST /games/:id/trains", buy)
  router.write("DELETE /games/:id/trains/:number", sell)

  // The fullest timetable takes about 150 KB, if its places have long names that are escaped.
  router.with(http.Options { max_body: 256 << 10 }, group => {
    group.write("PUT /games/:id/trains/:number/timetable", set_timetable)
  })
}

// A timetable as it's sent and shown, with places by name and times such as "06:30".
data StopBody { place: Text, minutes: StopMinutes = 2 }
type Stops = List<StopBody> where it.size <= line.max_places
data DepartureBody { at: Text, stops: Stops = [] }
type Departures = List<DepartureBody> where it.size <= max_departures
data TimetableBody is Json { from: Text, departures: Departures }

data TrainView is Json {
  number: Int,
  name: Text,
  company: Text,
  kind: Kind,
  wagons: Int,
  metres: Int,
  capacity: Int,
  timetable: TimetableBody,
}

pub data TrainList is Json { trains: List<TrainView> }

fn list(caller: SignedIn<Text>, request: Request, id: Str) -> TrainList {
  database.read(request, state => of_fleets(state.game_for(caller.id, id)))
}

pub fn of_fleets(game: Game) -> TrainList {
  TrainList {
    trains: game.owners.flat_map(
      owner => owner.trains.map(train => view(game.places, owner, train))
    ),
  }
}

data NewTrain is Json { name: Name, kind: Kind, wagons: Wagons }

fn buy(caller: SignedIn<Text>, request: Request, id: Str, new: NewTrain) -> Response {
  database.write(request, caller, (state, tx) => state.edit_game(tx, id, game => {
    train = game.buy_train(tx.user_id, new.name, Stock { kind: new.kind, wagons: new.wagons })
    Created(view(game.places, game.owner(tx.user_id), train)).respond()
  }))
}

fn sell(caller: SignedIn<Text>, request: Request, id: Str, number: Int) -> Response {
  database.write(request, caller, (state, tx) => {
    state.edit_game(tx, id, game => game.sell_train(tx.user_id, number))
    http.empty(204)
  })
}

fn set_timetable(
  caller: SignedIn<Text>,
  request: Request,
  id: Str,
  number: Int,
  body: TimetableBody,
) -> Response {
  database.write(request, caller, (state, tx) => state.edit_game(tx, id, game => {
    train = game.set_timetable(tx.user_id, number, body.read(game.places))
    http.json_of(200, view(game.places, game.owner(tx.user_id), train))
  }))
}

fn TimetableBody.read(self, places: Line) -> Timetable {
  directory = Directory(places)
  yard = directory.find(@from)
  heading = Heading.all.first_where(way => some(way.origin(places.size)) == yard)
  Timetable {
    heading: error.check_field("from", heading, "must be one end of the line"),
    departures: List.filled_by(
      @departures.size,
      i => @departures[i].read(directory, "departures[{i}]"),
    ),
  }
}

fn DepartureBody.read(self, directory: Directory, field: Str) -> Departure {
  at = error.check_field("{field}.at", timetable.parse_clock(@at), "must be a time such as 06:30")
  var stops = List<Stop>()
  for i, stop in @stops {
    found = directory.find(stop.place)
    place = error.check_field("{field}.stops[{i}].place", found, "isn't on the line")
    stops.push(Stop { place, minutes: stop.minutes })
  }

  Departure { at, stops }
}

fn view(places: Line, owner: Owner, train: Train) -> TrainView {
  departures = train.timetable.departures.map(departure => DepartureBody {
    at: clock(departure.at),
    stops: departure.stops.map(stop => StopBody {
      place: places[stop.place].name,
      minutes: stop.minutes,
    }),
  })

  from = places[train.timetable.heading.origin(places.size)].name
  TrainView {
    number: train.number,
    name: train.name,
    company: owner.company,
    kind: train.stock.kind,
    wagons: train.stock.wagons,
    metres: train.stock.metres(),
    capacity: train.stock.capacity(),
    timetable: TimetableBody { from, departures },
  }
}
