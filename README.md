# One Track Through the Hills

A railway game for up to eight players, served as a JSON API. Each owns a few trains on one
single-track line, where trains can pass only at sidings. They book departures and stops, and pool
money for more and longer sidings. Each night the service dispatches the whole day, and reports what
every train earned, when it really ran, who held it up, and where each delay began.

    stet build && tmp/main

That serves it at http://127.0.0.1:8080, and keeps its data in data/. HOST, PORT and DATA change
those.

## A first day

This needs curl and jq. Ann starts a game and invites Bo. They each book a train, and she looks at
the forecast and at one trial with breakdowns. Then they say that they're ready, so that the day is
run without waiting for the night.

```sh
api() { curl -s -X "$2" "127.0.0.1:8080$3" -H "Authorization: Bearer $1" ${4:+--json "$4"}; }
join() { curl -s 127.0.0.1:8080/join --json "{\"name\":\"$1\",\"password\":\"a long password\"}"; }
ann=$(join ann | jq -r .token)
bo=$(join bo | jq -r .token)

game=/games/$(api $ann POST /games '{"name":"Spring","company":"Ann & Co"}' | jq -r .id)
api $ann POST $game/invitations '{"name":"bo"}'
api $bo POST $game/join '{"company":"Bo Slate"}'

api $ann POST $game/trains '{"name":"Heron","kind":"local","wagons":5}'
api $bo POST $game/trains '{"name":"Tub","kind":"goods","wagons":14}'
api $ann PUT $game/trains/1/timetable '{"from":"Aberlyn","departures":[
  {"at":"08:00","stops":[{"place":"Fernbridge"},{"place":"Summit","minutes":3}]}, {"at":"10:00"}]}'
api $bo PUT $game/trains/2/timetable '{"from":"Highcross","departures":[
  {"at":"07:20","stops":[{"place":"Slate Quarry","minutes":5}]}]}'

api $ann POST $game/pledges '{"place":"Summit","metres":200,"crowns":1000}'
api $ann GET $game/forecast | jq .hold_ups
api $ann GET "$game/forecast?trial=7" | jq .companies
api $ann POST $game/ready '{"day":1}'
api $bo POST $game/ready '{"day":1}'
api $bo GET $game/days/1 | jq '.companies, .runs[].delays'
```

## Routes

| Route | Body | What it does |
|-|-|-|
| `POST /join`, `POST /login` | `name`, `password` | Returns a bearer `token`, which the other routes need |
| `POST /logout`, `DELETE /me` | | Ends the session, or the account. An older session has to send its `password` for that |
| `POST /games` | `name`, `company`, and optionally `days` (30), `night_hour` (0, in UTC) and `places` | Starts a game, with you as its host |
| `GET /games`, `GET /games/:id` | | Your games, or one with its line, pledges, `owners` and `final_standings` |
| `PATCH /games/:id/orders` | Any of `priorities` (`["express","local","goods"]`), `breakdown_percent` (5), `compensation_percent` (0) and `seed` | The host's orders to the dispatcher |
| `POST /games/:id/invitations` | `name` | The host invites an account that has never played this game. `DELETE` withdraws all that are open |
| `POST /games/:id/join` | `company` | Takes up an invitation. The name of a company that's playing or has left gets 409 `name_taken`, even if only the case differs. You keep the invitation |
| `POST /games/:id/leave` | | Gives up your company for good. Inviting you back gets 409 `has_left` |
| `GET /games/:id/trains` | | Everyone's trains and timetables |
| `POST /games/:id/trains` | `name`, `kind`, `wagons` | Buys a train |
| `DELETE /games/:id/trains/:number` | | Sells it, for three quarters of its price |
| `PUT /games/:id/trains/:number/timetable` | `from`, `departures` | Sets what it does every day |
| `POST /games/:id/pledges` | `place`, `metres`, `crowns` | Sets your pledge for that place's `next_work`. 0 takes it back |
| `GET /games/:id/forecast` | | The next day's report, if nothing breaks down or changes |
| `GET /games/:id/forecast?trial=N` | | The same, with the breakdowns of trial N, from 1 to 100 |
| `POST /games/:id/ready` | `day`, and optionally `is_ready` | Runs that day now, once every owner has asked |
| `GET /games/:id/days/:day` | | A day's earnings, actual times, delays, `origins`, `hold_ups` and `compensation` |
| `GET /games/:id/accounts` | | `days_run`, and the reports' `companies` and `compensation` summed over the season so far |

A line of your own is 2 to 24 `places`, each with a `name` and a `km` (up to 200), and optionally a
`siding` in metres, and the `passengers` and `tonnes` that turn up each hour for each direction. An
error has an `error` code and a `message`. Send an `idempotency-key` header to retry a write safely.

## How it plays

An owner starts with 10,000 crowns, and may have four trains. Whoever is `worth` most after the last
day wins, counting cash, pledges and what their trains would sell for. A game's `final_standings`
are null until then. From then on they list each `company` that was still playing, with its `worth`
and `position`, richest first, whoever leaves later. Equals share a position, as in 1, 1, 3, and are
listed in the order that they joined.

| Kind | km/h | Engine | Wagon | A wagon carries | Fare per 1,000 km | Half is refunded at |
|-|-|-|-|-|-|-|
| express | 90 | 3,500 | 400 | 40 passengers | 32 | 30 minutes late |
| local | 60 | 2,200 | 300 | 50 passengers | 20 | 60 |
| goods | 40 | 2,000 | 100 | 30 tonnes | 14 | 240 |

- **Days.** Each day is a round by itself, which starts with an empty line. A train that's out at
  24:28 on day 1 never meets one that's out at 00:28 on day 2. All that's promised here about single
  track and sidings is about one day's trains.
- **Runs.** A train runs from end to end, up to 12 times a day, each time back the way it came. It
  needs 10 minutes to turn round. A stop is 1 to 30 minutes, and 2 unless you say.
- **Sidings.** An engine or a wagon is 20 m long. A place with a siding holds two trains that fit
  it. A longer train needs the line clear all the way to a place that does fit it. A new 200 m
  siding costs 6,000, and each 100 m more costs 2,500, up to 600 m. It's built as soon as the
  pledges reach its price.
- **Takings.** A train loads at its yard and its booked stops, and takes everything to the far end.
  The first to leave a place gets its custom, even if another got there first. Passengers come from
  06:00 to 22:00 and give up after two hours, and goods wait all day. A run costs a crown per
  vehicle per 10 km, and one per 3 minutes.
- **Priority.** The host's ranking of kinds decides who goes first, and then the longest wait. Track
  is kept for a train that's queuing for it, and once one has been held at a place for 30 minutes,
  it goes ahead of every kind. Until then it's also held for a more important train that will want
  the same track next, before it could clear it. The dispatcher looks no further ahead, so a
  goods train can get in the way of an express that's further off, or has yet to turn round.
- **Overtaking.** Once a train has been held at a place for 30 minutes, whatever is holding it, no
  train that's going the same way is released from that place, or on a route through it, unless that
  train has been held longer. The day's lot settles a tie. A train that's held by this alone
  `gave_way` to the waiting one, or to the first in turn if there are several. This doesn't hold
  trains that are oncoming, already ahead or already released, so those can still take the room that
  it's waiting for. Nobody gives way to a run that's sure to be canceled, meaning one that's in its
  yard while some of the single track that it needs is taken until midnight.
- **Being ready.** Nobody is ready any more once a timetable or the orders are set, a train is sold,
  a siding is built or an owner leaves. The night runs its day whoever is ready.
- **Trials.** A trial is the next day with made-up luck, at the host's `breakdown_percent`. It changes
  nothing, and says nothing of the breakdowns that the real day will have. Each trial of each day
  has its own luck, which every owner sees alike, so run many to see the spread. In one trial, a
  train's first run keeps its breakdown, or its lack of one, when times, stops or other trains
  change, and so does each later run. One that's canceled never sets out, and has none.
- **Causes.** A delay is a `breakdown`, a late `previous_run`, or another train's doing: it had the
  `single_track`, it left `no_room` ahead, joining it `would_lock` the line, or yours `gave_way`.
  If several trains have the track, or several places are full, the nearest is blamed each minute.
- **Origins.** Each minute of delay also began with a train, which may be the late one. That's the
  train that broke down, or that was given way to, or that was in the way. But if the one in the way
  was itself held for another train in that minute, the minute has the origin that its own has. A
  `previous_run` has the origins of the first minutes that the run before lost. A run lists its
  `origins`, and a company's `minutes_caused` are those of its rivals' that began with its trains.
- **Compensation.** For each late run, each rival pays its owner the host's `compensation_percent`
  of the refunds, times the share of the late minutes that began with that rival's trains, rounded
  down. It's paid in full when the day is run, even into debt, and is part of each `profit`. A
  report lists one sum for each payer and payee, largest first. A canceled run gets none.
- **Accounts.** They go by company name, keep those that have left, and have the highest profit
  first. Days that were run before there were accounts count too, but are slower to add up: about
  3 seconds for the largest season.

## What it doesn't guard against

- **Several accounts.** An account gets one company in a game, ever. But one person with several
  accounts can't be recognized, and each of them brings its own capital. That includes someone who
  deletes their account and signs up again. The host alone decides who joins.
- **Getting a rival's run canceled.** A run that hasn't left by midnight has no refunds, and so gets
  no compensation. A rival who blocks it until then pays nothing, though a shorter delay would have
  cost them. Its minutes still count in their `minutes_caused`.
- **A late change to compensation.** A day is paid at the `compensation_percent` that's set when it's
  run. The host can look at the forecast to see who would pay, and change the percent just before the
  night. That leaves nobody ready, but the night runs its day anyway.
- **Giving way to a train that never gets room.** A full siding doesn't make a run count as sure to be
  canceled, even if it stays full until midnight. So late in the evening a short train can give way
  to a long one, and both are canceled. Say that the long one has been held in its yard since 23:20,
  and two other trains fill the only siding that fits it. A short one that's booked from the same
  yard at 23:55 could reach a nearer siding, but it `gave_way` until midnight, and neither leaves.
- **A chosen seed.** Any seed is accepted. A host who chooses it can foresee the breakdowns, and a
  rival can find a small one by trying each in a game of their own: 1234 takes 9 seconds. Until the
  host chooses one, it's random, and nobody is shown it. The trials' seeds are no secret, but each is
  a negative number of 19 digits, so a real day only has one if the host chooses it.
- **Storage.** Nothing limits it. The largest season has about 115 MB of reports, which take about
  200 MB of disk. Eight accounts can play it in half a minute. An account can be in 20 games, but a
  game is kept while any one owner stays. So if seven leave each finished season, eight accounts can
  keep 153 of them, or about 30 GB. Anyone can sign up, and each further account can keep 20 more.
- **Names that were given up on an older server.** If a company left before the server kept such
  names, its name is still free. Whoever takes it, or already has, shares its line in the accounts.
- **Names that look alike.** A company can pass for a rival by adding an invisible character to its
  name, or by using a letter from another alphabet.

## What's proved, and what's tested

Three things are only tested throughout: that the server never panics, that trains have the prices
and lengths given above, and that the routes read each request and write each reply correctly.

**Proved of the times and delays in one day's report,** for every line, timetable, priority and seed:
- Two trains are never on the same stretch of single track. One that stands where it doesn't fit
  counts as being on the track to each side. Three never stand at one place between the yards.
- A train is only ever held in a yard, or in a siding that fits it.
- Dispatching a day never goes on forever. Each departure has a run, which either gets to the other
  end or was still in its yard at midnight.
- Each minute that a run is held is in exactly one delay, which has one cause and names that place.
  A run's delays don't overlap, and they add up to how late it is.

Working out the booked times, and giving the dispatcher the game's own trains, are only tested.

**Proved of the signals and the dispatcher:**
- A train is only released on a clear route, to the first place that fits it. Passing a place or
  arriving gives up only the track behind it, and touches no other train.
- When the dispatcher holds a train for a minute, the signals bear out which train it blames:
  - For `single_track`, it has the nearest single track that's taken on the route.
  - For `no_room`, it has a track at the nearest full place on the route.
  - For `would_lock`, joining it would fill a place that faces two oncoming trains.
  - For `gave_way`, its next route has some of the same track.
- Once the dispatcher has counted 30 minutes of a train's wait at a place, it releases no train that's
  going the same way from or through that place, if it has counted fewer for that one. The exception
  is a train in its yard, while another that has some of its route is due to be there at midnight.

That the report then shows that same cause and train is only tested. So is that a train deserved to
be given way to, that a `breakdown` or a `previous_run` really happened, that the dispatcher's count
of a wait matches the report's times, and that the lot settles a tie.

**Proved of origins and compensation:**
- A run's origins add up to its delays, and so to how late it is.
- No run is compensated for more than its refunds, and no company for more than its refunds that
  day. Nobody pays themselves.
- Compensation only moves money. After a day, the owners have gained between them just what their
  runs made.

That each minute has the right origin, and that the right rival pays the right amount, are only
tested. Two things aren't proved, but are checked whenever origins are worked out: a `previous_run`
is no longer than the delay of the run before, and trains never wait for each other in a ring.

**Proved of the moves:**
- A siding grows just when a pledge makes up its price, and then to the length that was named, which
  is the next on the price list. Until then, and while the season lasts, a pledge can be taken back
  in full. A pledge never touches another owner's cash, or spends cash that its owner lacks.
- Buying a train takes its price and selling gives its resale price, which is less. Neither touches
  another owner's money or trains, and only a train's owner can sell or timetable it.
- Setting a timetable or the orders, selling a train, building a siding and leaving each leave
  nobody ready. Buying a train and any other pledge leave readiness as it was.
- Running a day adds to each owner's cash their profit in its report, which is what their runs made,
  plus the compensation that they got, less what they paid. It's run early just when every owner is
  ready.
- The formula for a refund never gives over half of the fares. The fares, refunds and costs that
  each run ends up with are only tested, as are a report's other totals.
- The last day ranks every owner by their worth after it, richest first, at a position that's one
  more than the number who are richer. Adding up their worth, the order of equals and showing the
  standings are only tested.
- Until a day is run, the seed changes nothing: not the game, trains, forecast or trials that owners
  are shown, nor what a move does, nor how it's refused. This covers the views and moves that
  src/secrecy.stet lists. It says nothing of what a day's breakdowns give away afterward.
- A trial is the very report that the night would pay, if the host had chosen that trial's seed. It
  can't change the game, since the compiler checks that its route saves nothing.
- Looking up a game, a report or the accounts succeeds only for a member who plays that game.

**Proved for every route and job,** and also checked before each change is saved:
- A game is only changed by its owners, by those who are invited, and by its nightly run. Only its
  host changes the orders or invites anyone.
- A line only changes by a siding's next work, and every company starts with the same capital.
- A game keeps a record of each account that leaves it. No account that's playing, or is in that
  record, gets another company there.
- A game keeps the name of each company that leaves it. No owner gets a name that's in that record
  or is in use there. That names which differ only in case count as one is only tested.
- A change to a timetable, a siding or the orders, or the loss of a train or an owner, runs no day
  and leaves nobody ready.
- Once a season is over, its final standings stay the same for as long as the game is kept.
- No two owners of a game share an account or have exactly the same company name, and no two trains
  share a number. Refusing a name that differs only in case is only tested.
- Days are run one at a time, when due or agreed, and each has a report, which is never rewritten.
  The next night moves on by 24 hours when a night is run, and at no other time. That every night
  does get run is only tested.
- A day's totals for the accounts are only saved along with its report, and are kept as long.

Those proofs rest on three things that are checked as a change begins: the game's owners and trains
can be told apart, a night is due when it's run, and a game whose reports are being cleared away
has been deleted.

**Checked before each change is saved,** but not proved for every route:
- Nobody else spends your money, moves your trains, renames your company or says that you're ready.
  They can only take your pledge by building the siding that it's for, and only end your readiness
  by ending everyone's.
- The cash and pledges of whoever makes the change move by exactly what they earned, bought and
  sold, and by all that their rivals hadn't pledged of any siding that grew.

**Only tested:**
- Who goes first. Thousands of generated days, of up to 24 places and 32 trains and on any day of a
  season, are audited a minute at a time from their times alone. Each train that could go went in
  its turn, each that was held couldn't go, and its delay has the right cause and a train that was
  in its way. Its breakdown was the seeded one. A separate check, which never asks why a train was
  held, finds none overtaken after 30 minutes by one that had waited less.
- That the order that the owners joined in changes no time and no blame, and that a train that's
  shut in its yard until midnight changes nobody else's day.
- The fares. On generated days they match a model that boards each passenger and tonne in turn.
- Origins and payments. On generated days the origins match a model that traces each minute by
  itself, and the payments follow from the refunds and origins that are shown.
- That each trial of each day has its own luck, which is the same for every owner and after a
  restart, and that a run keeps its breakdown when times, stops and other trains change.
- That the accounts are the sum of the reports, whether or not a day's totals were kept.
- That joining, inviting and a refused request leave readiness alone. Random seasons are also judged
  from their whole history: nobody is funded twice, no name has two owners, the final standings are
  as the last day left the owners, and a day that's run early has the plans that each owner last
  agreed to.
- That the routes pass on the real caller, and send the times, causes and totals of the report.
- That no reply of the whole server depends on the seed before the night, or on a stranger's game.
- That the two checks on money let fair play through, and that a day is paid exactly once through
  crashes and disk faults.

test/largest.py plays and tries the largest games on the built server, and checks that a whole season's
accounts take under a second. test/stalls.py times the moves that name the most places, or the longest names.
