# Notes

## Open questions
- SPEC.md says that the host sets the priorities, but not what they're of. Here the host ranks the
  kinds of train, so that a host who also plays can't favor one owner by name.
- A host who chooses the seed could work out the breakdowns to come. Is that acceptable if they also
  play? Until they choose one it's random, and it's never shown to anyone. But a rival can find a
  small seed by trying each in a game of their own, and 1234 takes 9 seconds. Should one be refused?
- Should a guest who comes back get fresh capital? Here they do, so a host can invite a friend over
  and over, and have every siding built for nothing.
- Should the final standings be kept? Here a winner who leaves drops out of them, and a member who
  has 20 games has to leave one to start another.
- Should being ready lapse when a rival changes a timetable, or the host changes the orders? Here it
  doesn't, so the last owner to be ready can change their plans and run the day at once.
- Should there be a limit on what's stored? Eight accounts can play the largest season in 23
  seconds, which keeps 115 MB of reports, and they can have 20 such games.
- Should names that only look the same be refused? Here a company can take a rival's name by adding
  an invisible character.
- When several trains are in the way, should the nearest be blamed, or the one that stays longest?
  Here it's by lot, so a train can be blamed for minutes that would have been lost without it.
- Should the dispatcher look further ahead? It only gives way to a train that wants the same track
  next. On the usual line, a 200 m goods train that leaves Aberlyn at 07:43 holds an 08:00 express
  from Highcross for 31 minutes, which costs it half of its fares. A trial that looked 30 minutes
  ahead cut an express's mean delay from 1.7 minutes to 1.0 in two-train games, but with four or
  seven trains every kind ran later.
- Should custom go to the first train to arrive? Here it's the first to leave, so an express that
  overtakes a local at a stop takes its passengers too.
- Should an owner pay the rivals that they hold up? Here they don't, and the report only names them.
- SPEC.md gives no prices, fares or end to a game. Those in README.md are our own.

## What must always hold
1. Two trains are never on the same stretch of single track.
2. A train is released only when it has a place to wait that fits its length.
3. The line never locks up: every train that sets out gets to the other end.
4. Every minute of delay has exactly one recorded cause.
5. Nobody else spends my money, and pooled money either builds the siding or stays mine.
6. Each day is dispatched and paid exactly once, and its report never changes.
7. Only a game's owners can see it, and only its host sets its priorities and breakdowns.
8. A siding grows only when its whole price has been paid, and by the length that was paid for.
9. Until a day is run, no reply depends on the seed.
10. The order that the owners joined in changes no train's times, takings or blame.

## Other rules
- Each day starts with an empty line, and each train at the yard that its timetable names.
- A run that hasn't left by midnight is canceled. It earns and costs nothing, and its wait up to
  midnight counts as delay. One that has left runs on, with times such as 24:15.
- A train never leaves early, cuts a stop short or makes up time.
- A train may be booked to stop where it doesn't fit, or where there's no siding. It keeps its single
  track meanwhile. The dispatcher never holds it there.
- Two trains that face the same way may share a place, unless two oncoming trains fill a place
  anywhere ahead of them.
- If several trains are in the way, one is blamed: the one that has the single track, or else one at
  the full place, preferring one that's going the same way. If that leaves several, the day's lot
  decides.
- A train gives way by when the other is expected, which allows for all of a breakdown from the
  moment that the other sets out on that leg. It doesn't give way to a run that's sure to be
  canceled because its train can't turn round before midnight, or because it's in its yard and
  another train has some of its route until then.
- Equal trains that have waited equally long are ordered by a lot that changes each day.
- A run breaks down at most once, between two places, for 10 to 45 minutes. Its luck depends only on
  the host's seed and rate, the day, the train's number and which of its runs it is.
- Running at a loss can take cash below zero. An owner in debt can't buy or raise a pledge, and their
  trains still run.
- A pledge that would take a pool past its price is refused, and not trimmed.
- A day that's run early doesn't move the night, which then runs the next day. A night uses up a day
  even if no train runs, and nights that were missed in an outage are made up.
- If the only owner who wasn't ready leaves, the day waits for its night, or for anyone to say again
  that they're ready.
- Once the season is over, nobody can join, trade, timetable or pledge, and the game can still be read.
- An owner who leaves, or deletes their account, loses their cash, pledges and trains. Past reports
  keep their company's and trains' names. Coming back takes a new invitation.
- If the host leaves, open invitations lapse, and whoever has played longest becomes host. When the
  last owner leaves, the game and its reports are deleted.
- A member plays at most 20 games. A game has at most 50 open invitations and 365 days.
- A name has 1 to 40 characters. A game's places and companies have to differ by more than case.
