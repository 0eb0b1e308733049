# One Track Through the Hills

A railway game for up to eight players, served as a JSON API. Each owns a few trains on one
single-track line, where trains can pass only at sidings. They book departures and stops, and pool
money for more and longer sidings. Each night the service dispatches the whole day, and reports what
every train earned, when it really ran, and who held it up.

    stet build && tmp/main

That serves it at http://127.0.0.1:8080, and keeps its data in data/. HOST, PORT and DATA change
those.

## A first day

This needs curl and jq. Ann starts a game and invites Bo. They each book a train, and say that
they're ready, so that the day is run without waiting for the night.

```sh
api() { curl -s -X "$2" "127.0.0.1:8080$3" -H "Authorization: Bearer $1" ${4:+--json "$4"}; }
join() { curl -s 127.0.0.1:8080/join --json "{\"name\":\"$1\",\"password\":\"a long password\"}"; }
ann=$(join ann | jq -r .token)
bo=$(join bo | jq -r .token)

game=/games/$(api $ann POST /games '{"name":"Spring","company":"Ann & Co"}' | jq -r .id)
api $ann POST $game/invitations '{"name":"bo"}'
api $bo POST $game/join '{"company":"Bo Slate"}'

api $ann POST $game/trains '{"name":"Heron","kind":"local","wagons":5}'
api $bo POST $game/trains '{"name":"Tub","kind":"goods","wagons":14}'
api $ann PUT $game/trains/1/timetable '{"from":"Aberlyn","departures":[
  {"at":"08:00","stops":[{"place":"Fernbridge"},{"place":"Summit","minutes":3}]}, {"at":"10:00"}]}'
api $bo PUT $game/trains/2/timetable '{"from":"Highcross","departures":[
  {"at":"07:20","stops":[{"place":"Slate Quarry","minutes":5}]}]}'

api $ann POST $game/pledges '{"place":"Summit","metres":200,"crowns":1000}'
api $ann GET $game/forecast | jq .hold_ups
api $ann POST $game/ready '{"day":1}'
api $bo POST $game/ready '{"day":1}'
api $bo GET $game/days/1 | jq '.companies, .runs[].delays'
```

## Routes

| Route | Body | What it does |
|-|-|-|
| `POST /join`, `POST /login` | `name`, `password` | Returns a bearer `token`, which the other routes need |
| `POST /logout`, `DELETE /me` | | Ends the session, or the account. An older session has to send its `password` for that |
| `POST /games` | `name`, `company`, and optionally `days` (30), `night_hour` (0, in UTC) and `places` | Starts a game, with you as its host |
| `GET /games`, `GET /games/:id` | | Your games, or one with its line, pledges and standings |
| `PATCH /games/:id/orders` | Any of `priorities` (`["express","local","goods"]`), `breakdown_percent` (5) and `seed` | The host's orders to the dispatcher |
| `POST /games/:id/invitations` | `name` | The host invites an account. `DELETE` withdraws all that are open |
| `POST /games/:id/join` | `company` | Takes up an invitation |
| `POST /games/:id/leave` | | Gives up your company |
| `GET /games/:id/trains` | | Everyone's trains and timetables |
| `POST /games/:id/trains` | `name`, `kind`, `wagons` | Buys a train |
| `DELETE /games/:id/trains/:number` | | Sells it, for three quarters of its price |
| `PUT /games/:id/trains/:number/timetable` | `from`, `departures` | Sets what it does every day |
| `POST /games/:id/pledges` | `place`, `metres`, `crowns` | Sets your pledge for that place's `next_work`. 0 takes it back |
| `GET /games/:id/forecast` | | The next day's report, if nothing breaks down or changes |
| `POST /games/:id/ready` | `day`, and optionally `is_ready` | Runs that day now, once every owner has asked |
| `GET /games/:id/days/:day` | | A day's earnings, actual times, delays and `hold_ups` |

A line of your own is 2 to 24 `places`, each with a `name` and a `km` (up to 200), and optionally a
`siding` in metres, and the `passengers` and `tonnes` that turn up each hour for each direction. An
error has an `error` code and a `message`. Send an `idempotency-key` header to retry a write safely.

## How it plays

An owner starts with 10,000 crowns, and may have four trains. Whoever is `worth` most after the last
day wins, counting cash, pledges and what their trains would sell for.

| Kind | km/h | Engine | Wagon | A wagon carries | Fare per 1,000 km | Half is refunded at |
|-|-|-|-|-|-|-|
| express | 90 | 3,500 | 400 | 40 passengers | 32 | 30 minutes late |
| local | 60 | 2,200 | 300 | 50 passengers | 20 | 60 |
| goods | 40 | 2,000 | 100 | 30 tonnes | 14 | 240 |

- **Runs.** A train runs from end to end, up to 12 times a day, each time back the way it came. It
  needs 10 minutes to turn round. A stop is 1 to 30 minutes, and 2 unless you say.
- **Sidings.** An engine or a wagon is 20 m long. A place with a siding holds two trains that fit
  it. A longer train needs the line clear all the way to a place that does fit it. A new 200 m
  siding costs 6,000, and each 100 m more costs 2,500, up to 600 m. It's built as soon as the
  pledges reach its price.
- **Takings.** A train loads at its yard and its booked stops, and takes everything to the far end.
  The first to call gets the custom. Passengers come from 06:00 to 22:00 and give up after two
  hours, and goods wait all day. A run costs a crown per vehicle per 10 km, and one per 3 minutes.
- **Priority.** The host's ranking of kinds decides who goes first, and then the longest wait. A
  lesser train is also held for a more important one that's due within 30 minutes. Once it has
  been held that long, it goes ahead of every kind.
- **Causes.** A delay is a `breakdown`, a late `previous_run`, or another train's doing: it had the
  `single_track`, it left `no_room` ahead, joining it `would_lock` the line, or yours `gave_way`.

## What's proved, and what's tested

**Proved,** for every line and every train:
- The signals never give two trains the same single track, or a place more trains than tracks, and
  only release a train toward a yard or a siding that fits it.
- The signals can't lock up the line. Whenever every train is standing and some are out on the line,
  one of those has a clear way to every place ahead, and a clear route is never refused.
- A run's recorded delays don't overlap, each has one cause, and they add up to how late it is.
- A pledge never touches another owner's cash, or spends cash that its owner lacks. Finished work
  takes exactly its price, and until then the pool lets a pledge be taken back in full.
- A refund is never over half of the fares, and a train sells for less than it cost.
- Looking up a game or a report succeeds only for a member who plays that game.

**Checked on every change** before it's saved: nobody else spends your money or moves your trains,
only the host changes the orders or invites, days are run one at a time and each has a report, and
a report is never rewritten.

**Only tested:** that the dispatcher moves trains as the signals allow and finishes each day, and
that it blames the right train. Thousands of generated days are audited for those from their times
alone. Priorities, breakdowns, fares, building the siding that was paid for, the routes and their
JSON, and paying a day exactly once through crashes and disk faults are tested too. test/largest.py
plays the largest games on the built server.
