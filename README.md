# One Track Through the Hills

This is a railway game for up to eight players, who play it through a JSON API. Each player owns a few
trains on one single-track line, where trains can pass only at sidings. They book departures and
stops, and pool money for more and longer sidings. Each night the service dispatches the whole day.
It then reports what every train earned, when it really ran, who held it up, and where each delay
began. The richest owner at the end of the season wins.

## Playing a first day

Build the server and start it:

    stet build && tmp/main

It listens at http://127.0.0.1:8080, and keeps its data in data/. You can change those by setting
HOST, PORT and DATA. Run the rest in a second terminal, with curl and jq installed.

First Ann and Bo sign up. Ann starts a game, which makes her its host, and invites Bo. She also turns
breakdowns off, so that your day will go just as this one does. This step prints nothing.

```sh
url=http://127.0.0.1:8080
sign_up() { curl -fsS $url/join --json "{\"name\":\"$1\",\"password\":\"a long password\"}"; }
api() { curl -fsS -X "$2" "$url$3" -H "Authorization: Bearer $1" ${4:+--json} ${4:+"$4"}; }
move() { api "$@" > /dev/null; }

ann=$(sign_up ann | jq -r .token)
bo=$(sign_up bo | jq -r .token)
game=/games/$(api $ann POST /games '{"name":"Spring","company":"Ann & Co"}' | jq -r .id)
move $ann POST $game/invitations '{"name":"bo"}'
move $bo POST $game/join '{"company":"Bo Slate"}'
move $ann PATCH $game/orders '{"breakdown_percent":0}'
```

The usual line runs for 42 km, from a yard at Aberlyn to another at Highcross. Ann buys a local train,
and books it from Aberlyn at 08:00 and back at 10:00. Bo books a long goods train from the other end
at 07:20. Then Ann asks the forecast who would hold up whom.

```sh
move $ann POST $game/trains '{"name":"Heron","kind":"local","wagons":5}'
move $bo POST $game/trains '{"name":"Tub","kind":"goods","wagons":14}'
move $ann PUT $game/trains/1/timetable '{"from":"Aberlyn","departures":[
  {"at":"08:00","stops":[{"place":"Fernbridge"},{"place":"Summit","minutes":3}]}, {"at":"10:00"}]}'
move $bo PUT $game/trains/2/timetable '{"from":"Highcross","departures":[
  {"at":"07:20","stops":[{"place":"Slate Quarry","minutes":5}]}]}'
api $ann GET $game/forecast | jq -r '.hold_ups[].account'
```
```text
No. 2 Tub held up No. 1 Heron for 31 minutes.
```

They both say that they're ready anyway, so the day is run without waiting for the night. Its report
has what each company made, and each run's delays.

```sh
move $ann POST $game/ready '{"day":1}'
move $bo POST $game/ready '{"day":1}'
api $ann GET $game/days/1 | jq -c '.companies[] | {company, fares, refunds, costs, profit}'
api $ann GET $game/days/1 | jq '.runs[] | select(.name == "Heron") | .delays[]'
```
```text
{"company":"Ann & Co","fares":420,"refunds":54,"costs":82,"profit":284}
{"company":"Bo Slate","fares":157,"refunds":0,"costs":87,"profit":70}
{
  "at": "08:00",
  "minutes": 31,
  "place": "Aberlyn",
  "cause": "single_track",
  "by": 2,
  "account": "Held at Aberlyn while No. 2 Tub had the single track."
}
```

That delay says that Heron lost 31 `minutes`, beginning `at` 08:00, and that the `place` where it
waited was Aberlyn. The `cause` was that another train had the single track ahead, and `by` is that
train's number. Tub is 300 m long and no siding is over 200 m, so it needed the line all the way to
Aberlyn. Being late cost Ann 54 crowns in refunds.

The timetables run again each day until they're changed. For day 2, Ann could book a later departure,
or pledge money toward a 300 m siding at Fernbridge, where Tub could then wait.

## Routes

| Route | Body | What it does |
|-|-|-|
| `POST /join`, `POST /login` | `name`, `password` | Returns a bearer `token`, which the other routes need |
| `POST /logout`, `DELETE /me` | | Ends the session, or the account. An older session has to send its `password` for that |
| `POST /games` | `name`, `company`, and optionally `days` (30), `night_hour` (0, in UTC) and `places` | Starts a game, with you as its host |
| `GET /games`, `GET /games/:id` | | Your games, or one with its line, pledges, `owners` and `final_standings` |
| `PATCH /games/:id/orders` | Any of `priorities` (`["express","local","goods"]`), `breakdown_percent` (5), `compensation_percent` (0) and `seed` | The host's orders to the dispatcher |
| `POST /games/:id/invitations` | `name` | The host invites an account that has never played this game. `DELETE` withdraws all that are open |
| `POST /games/:id/join` | `company` | Takes up an invitation. The name of a company that's playing or has left gets 409 `name_taken`, even if only the case differs. You keep the invitation |
| `POST /games/:id/leave` | | Gives up your company for good. Inviting you back gets 409 `has_left` |
| `GET /games/:id/trains` | | Everyone's trains and timetables |
| `POST /games/:id/trains` | `name`, `kind`, `wagons` | Buys a train |
| `DELETE /games/:id/trains/:number` | | Sells it, for three quarters of its price |
| `PUT /games/:id/trains/:number/timetable` | `from`, `departures` | Sets what it does every day |
| `POST /games/:id/pledges` | `place`, `metres`, `crowns` | Sets your pledge for that place's `next_work`. 0 takes it back |
| `GET /games/:id/forecast` | | The next day's report, if nothing breaks down or changes |
| `GET /games/:id/forecast?trial=N` | | The same, with the breakdowns of trial N, from 1 to 100 |
| `POST /games/:id/ready` | `day`, and optionally `is_ready` | Runs that day now, once every owner has asked |
| `GET /games/:id/days/:day` | | A day's earnings, actual times, delays, `origins`, `hold_ups` and `compensation` |
| `GET /games/:id/accounts` | | `days_run`, and the reports' `companies` and `compensation` summed over the season so far |

A line of your own is 2 to 24 `places`, each with a `name` and a `km` (up to 200), and optionally a
`siding` in metres, and the `passengers` and `tonnes` that turn up each hour for each direction. An
error has an `error` code and a `message`. Send an `idempotency-key` header to retry a write safely.

## How it plays

You can play up to 20 games at once. In each, you start with 10,000 crowns, and may have four trains.

Whoever is `worth` most after the last day wins, counting cash, pledges and what their trains would
sell for. A game's `final_standings` are null until then. From then on they list each `company` that
was still playing, with its `worth` and `position`, richest first, whoever leaves later. Equals
share a position, as in 1, 1, 3, and are listed in the order that they joined.

| Kind | km/h | Engine | Wagon | A wagon carries | Fare per 1,000 km | Half is refunded at |
|-|-|-|-|-|-|-|
| express | 90 | 3,500 | 400 | 40 passengers | 32 | 30 minutes late |
| local | 60 | 2,200 | 300 | 50 passengers | 20 | 60 |
| goods | 40 | 2,000 | 100 | 30 tonnes | 14 | 240 |

- **Days.** Each day is a round by itself, which starts with an empty line. A train that's out at
  24:28 on day 1 never meets one that's out at 00:28 on day 2. All that's promised here about single
  track and sidings is about one day's trains.
- **Runs.** A train runs from end to end, up to 12 times a day, each time back the way it came. It
  needs 10 minutes to turn round. A stop is 1 to 30 minutes, and 2 unless you say. A run that
  hasn't left by midnight is canceled, and one that has left runs on, with times such as 24:15.
- **Sidings.** An engine or a wagon is 20 m long. A place with a siding holds two trains that fit
  it. A longer train needs the line clear all the way to a place that does fit it. A new 200 m
  siding costs 6,000, and each 100 m more costs 2,500, up to 600 m. It's built as soon as the
  pledges reach its price.
- **Takings.** A train loads at its yard and its booked stops, and takes everything to the far end.
  The first to leave a place gets its custom, even if another got there first. Passengers come from
  06:00 to 22:00 and give up after two hours, and goods wait all day. A run costs a crown per
  vehicle per 10 km, and one per 3 minutes.
- **Priority.** The host's ranking of kinds decides who goes first, and then the longest wait. Track
  is kept for a train that's queuing for it, and once one has been held at a place for 30 minutes,
  it goes ahead of every kind. Until then it's also held for a more important train that will want
  the same track next, before it could clear it. The dispatcher looks no further ahead, so a
  goods train can get in the way of an express that's further off, or has yet to turn round.
- **Overtaking.** Once a train has been held at a place for 30 minutes, whatever is holding it, no
  train that's going the same way is released from that place, or on a route through it, unless that
  train has been held longer. The day's lot settles a tie. A train that's held by this alone
  `gave_way` to the waiting one, or to the first in turn if there are several. This doesn't hold
  trains that are oncoming, already ahead or already released, so those can still take the room that
  it's waiting for. Nobody gives way to a run that's sure to be canceled, meaning one that's in its
  yard while some of the single track that it needs is taken until midnight.
- **Being ready.** Every owner stops being ready when a timetable or the orders are set, even to what
  they were. They also do when a train is sold, a siding is built, or an owner leaves or deletes their
  account. The night runs its day whoever is ready.
- **Trials.** A trial is the next day with made-up luck, at the host's `breakdown_percent`. It changes
  nothing, and says nothing of the breakdowns that the real day will have. Each trial of each day
  has its own luck, which every owner sees alike, so run many to see the spread. In one trial, a
  train's first run keeps its breakdown, or its lack of one, when times, stops or other trains
  change, and so does each later run. One that's canceled never sets out, and has none.
- **Causes.** A delay is a `breakdown`, a late `previous_run`, or another train's doing: it had the
  `single_track`, it left `no_room` ahead, joining it `would_lock` the line, or yours `gave_way`.
  If several trains have the track, or several places are full, the nearest is blamed each minute.
- **Origins.** Each minute of delay also began with a train, which may be the late one. That's the
  train that broke down, or that was given way to, or that was in the way. But if the one in the way
  was itself held for another train in that minute, the minute has the origin that its own has. A
  `previous_run` has the origins of the first minutes that the run before lost. A run lists its
  `origins`, and a company's `minutes_caused` are those of its rivals' that began with its trains.
- **Compensation.** For each late run, each rival pays its owner the host's `compensation_percent`
  of the refunds, times the share of the late minutes that began with that rival's trains, rounded
  down. It's paid in full when the day is run, even into debt, and is part of each `profit`. A
  report lists one sum for each payer and payee, largest first. A canceled run gets none.
- **The season's accounts.** They go by company name, keep those that have left, and have the highest profit
  first. Days that were run before there were accounts count too, but are slower to add up: about
  3 seconds for the largest season.

## What it doesn't guard against

- **Several accounts.** An account gets one company in a game, ever. But one person with several
  accounts can't be recognized, and each of them brings its own capital. That includes someone who
  deletes their account and signs up again. The host alone decides who joins.
- **Getting a rival's run canceled.** A run that hasn't left by midnight has no refunds, and so gets
  no compensation. A rival who blocks it until then pays nothing, though a shorter delay would have
  cost them. Its minutes still count in their `minutes_caused`.
- **A late change to compensation.** A day is paid at the `compensation_percent` that's set when it's
  run. The host can look at the forecast to see who would pay, and change the percent just before the
  night. That leaves nobody ready, but the night runs its day anyway.
- **Giving way to a train that never gets room.** A full siding doesn't make a run count as sure to be
  canceled, even if it stays full until midnight. So late in the evening a short train can give way
  to a long one, and both are canceled. Say that the long one has been held in its yard since 23:20,
  and two other trains fill the only siding that fits it. A short one that's booked from the same
  yard at 23:55 could reach a nearer siding, but it `gave_way` until midnight, and neither leaves.
- **A chosen seed.** Any seed is accepted. A host who chooses it can foresee the breakdowns, and a
  rival can find a small one by trying each in a game of their own: 1234 takes 9 seconds. Until the
  host chooses one, it's random, and nobody is shown it. The trials' seeds are no secret, but each is
  a negative number of 19 digits, so a real day only has one if the host chooses it.
- **Storage.** Nothing limits it. The largest season has about 115 MB of reports, which take about
  200 MB of disk. Eight accounts can play it in half a minute. An account can be in 20 games, but a
  game is kept while any one owner stays. So if seven leave each finished season, eight accounts can
  keep 153 of them, or about 30 GB. Anyone can sign up, and each further account can keep 20 more.
- **Names that were given up on an older server.** If a company left before the server kept such
  names, its name is still free. Whoever takes it, or already has, shares its line in the accounts.
- **Names that look alike.** A company can pass for a rival by adding an invisible character to its
  name, or by using a letter from another alphabet.

## What's proved, and what's only tested

SPEC.md makes three promises. Each is proved of one day's trains, for every line, timetable, priority
and seed.

1. **Two trains never occupy the same stretch of single track.** This is proved of the times in the
   day's report. A train that stands where it doesn't fit counts as being on the track to each side.
2. **A train is released only when it has a place to wait that fits it, and won't lock up the line.**
   It's proved that a train is only released on a clear route to such a place, that it's never held
   anywhere else, and that every train that sets out gets to the other end.
3. **Every minute of delay has exactly one recorded cause.** It's proved that a run's delays cover each
   minute that it was held, never overlap, and add up to how late it is. That the report names the
   right cause is only tested.

The proofs don't rule out a panic, and they assume that Stet's own store works as it says.

### What else is proved

- **Blame.** When the dispatcher holds a train, the one that it blames has the nearest single track
  that's taken (`single_track`), is at the nearest full place (`no_room`), would with this train fill
  a place that faces two oncoming ones (`would_lock`), or wants some of the same track (`gave_way`). A
  run's origins add up to its delays.
- **Overtaking.** Once the dispatcher has counted 30 minutes of a train's wait, no train with a lower
  count is released to overtake it. The exception is a train that's waiting in its yard, while another
  that has some of its route is due to be there at midnight.
- **Sidings.** Three trains never stand at one place between the yards. A siding grows just when the
  pledges make up its price, and to the next length on the price list. Nothing else changes a line.
  Until then, and while the season lasts, a pledge can be taken back in full.
- **Spending.** Buying a train takes its price, and selling it gives less. Only its owner can sell or
  timetable it. No purchase or pledge touches a rival's cash, or spends cash that its owner lacks.
- **Pay.** A day adds to each owner's cash their profit in its report. Compensation only moves money
  between rivals, and no run gets more than its refunds. The formula for a refund never gives over
  half of the fares.
- **Days.** Days are run one at a time, when the night is due or every owner is ready, and each has a
  report that's never rewritten. Its totals are only saved along with it, and are kept as long. The
  next night only moves when one is run, and then by 24 hours. A change to a timetable, a siding or
  the orders, or the loss of a train or an owner, runs no day and leaves nobody ready.
- **The result.** The last day ranks the owners by their worth, and those standings never change.
- **Access.** Looking up a game, a report or the season's accounts only succeeds for one of its owners.
  A game is only changed by them, by those who are invited, or by the server when its night is due.
  Only its host changes the orders or invites anyone.
- **Companies.** Every company starts with the same capital. A game remembers each account and company
  name that leaves, and gives no new company an account or a name that it remembers or that's in use.
  No two of its trains share a number.
- **The seed.** Until a day is run, the seed changes none of the views, moves and refusals that
  src/secrecy.stet lists, which include the forecast and the trials. This says nothing of what a day's
  breakdowns give away afterward.
- **Trials.** A trial is the very report that the night would pay, if the host had chosen that trial's
  seed. The compiler checks that its route saves nothing.

### What's checked as the server runs

These aren't proved. If one were ever false, the request or job would fail, and save nothing.

- Nobody else spends your money, moves your trains, renames your company or says that you're ready.
  They can only take your pledge by building its siding, and only end your readiness by ending
  everyone's.
- The money of whoever makes a change moves by exactly what they earned, bought, sold and built.
- Nobody plays more than 20 games.
- As a change begins, the game's owners and trains can be told apart, a night that's being run is due,
  and a game whose reports are being cleared away has been deleted. The proofs rely on these.
- When origins are traced, a `previous_run` is no longer than the delay of the run before, and trains
  don't wait for each other in a ring.

### What's only tested

- **Who goes first, and the cause that's reported.** Thousands of generated days, of up to 24 places
  and 32 trains, are audited a minute at a time from their times alone. Each train that could go went
  in its turn, the lot settled each tie, and no wait of 30 minutes was unfairly overtaken. Each delay
  has the right cause and train, and each breakdown is the seeded one.
- **Fairness.** The order that the owners joined in changes no time and no blame, and a train that's
  shut in its yard until midnight changes nobody else's day.
- **What the dispatcher is given.** It gets the game's own trains, with the right lengths and booked
  times.
- **The amounts.** Prices, fares, refunds, costs, totals, each owner's worth and the order of equals
  are as described above. Each minute has the right origin, and the right rival pays the right
  compensation. The season's accounts are the sum of the reports, even those of older servers.
- **Trials.** Each has its own luck, which is the same for every owner and after a restart, and a run
  keeps its breakdown when times, stops and other trains change.
- **Whole seasons.** Names that differ only in case count as one. Joining, inviting and a refused
  request leave readiness alone, and the checks on money let fair play through. Every night is run,
  and is paid exactly once through crashes and disk faults.
- **The server.** It doesn't panic. Its routes read each request correctly, pass on the real caller, and
  send what the report or the standings say. No reply depends on a stranger's game, or on the seed
  before the night.
- **Speed.** test/largest.py plays the largest games on the built server, and checks that a season's
  accounts take under a second. test/stalls.py times the moves that name the most places, or the
  longest names.

To check all of this, run `stet prove --thorough` and then `stet test --thorough --scripts`. AGENTS.md
says where things are in the code.
