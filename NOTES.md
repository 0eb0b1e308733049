# Notes

## Open questions
- Should a run also count as sure to be canceled if a siding on its route will be full until
  midnight? The rule against overtaking keeps the meaning that those words already had (see "Other
  rules"), which looks only at single track. So late in the evening a short train can give way to a
  long one that never gets room, and both are canceled.

## What must always hold
1. Two trains are never on the same stretch of single track.
2. A train is released only when it has a place to wait that fits its length.
3. The line never locks up: every train that sets out gets to the other end.
4. Every minute of delay has exactly one recorded cause.
5. Nobody else spends my money, and pooled money either builds the siding or stays mine.
6. Each day is dispatched and paid exactly once, and its report never changes.
7. Only a game's owners can see it, and only its host sets its priorities, breakdowns and
   compensation.
8. A siding grows only when its whole price has been paid, and by the length that was paid for.
9. Until a day is run, no reply depends on the seed, not even a trial of that day.
10. The order that the owners joined in changes no train's times, takings or blame.
11. No account is given starting capital twice in one game.
12. Once a season is over, its final standings never change.
13. A day is run early only on the timetables, sidings and orders that stood when each owner last
    said that they were ready.
14. Every minute of delay has exactly one origin, so a run's origins add up to how late it is.
15. Compensation only moves money between owners: each day, the crowns paid equal the crowns
    received.
16. No run is compensated for more than its refunds.
17. A trial changes nothing in the game: no cash, readiness, report or accounts.
18. A trial is dispatched and paid by the same rules as a real day.
19. Once a train has been held at a place for 30 minutes, no train that has waited less is released
    to overtake it, unless the waiting run is sure to be canceled.
20. A company's name is never given to a second owner in the same game, unless the first left before
    the server kept such names.

## Other rules
- Each day starts with an empty line, and each train at the yard that its timetable names.
- A run that hasn't left by midnight is canceled. It earns and costs nothing, and its wait up to
  midnight counts as delay. One that has left runs on, with times such as 24:15.
- A train never leaves early, cuts a stop short or makes up time.
- A train may be booked to stop where it doesn't fit, or where there's no siding. It keeps its single
  track meanwhile. The dispatcher never holds it there.
- Two trains that face the same way may share a place, unless two oncoming trains fill a place
  anywhere ahead of them.
- If several trains are in the way, one is blamed for each minute: the one whose single track is
  nearest along the route, or else one at the nearest full place. Of the two there, one that's going
  the same way comes first, and then the day's lot decides.
- A train gives way by when the other is expected, which allows for all of a breakdown from the
  moment that the other sets out on that leg. It doesn't give way to a run that's sure to be
  canceled because its train can't turn round before midnight, or because it's in its yard and
  another train has some of its route's single track until then.
- A train's wait is counted at the place where it's standing, and leaves out its booked stop and a
  late `previous_run`.
- A train with several reasons to give way names one that's queuing for its single track, or else a
  more important one that's coming, or else one that it would overtake.
 waited equally long are ordered by a lot that changes each day.
- A run breaks down at most once, between two places, for 10 to 45 minutes. Its luck depends only on
  the host's seed and rate, the day, the train's number and which of its runs it is.
- In a trial, the trial's number takes the place of the host's seed, but trial 7 isn't seed 7. So a
  trial's luck is the same in every game, and a train that's sold and bought again gets new luck.
- A `trial` that isn't from 1 to 100, or is empty, gets 400 before the game is looked up.
- Running at a loss, or paying compensation, can take cash below zero. Neither touches a pledge. An
  owner in debt can't buy or raise a pledge, and their trains still run.
- A day's compensation is at the percent that's set when it's run. A report from before there was
  compensation has none, and still shows its origins.
- The season's accounts go by a company's exact name. A company is listed once it has had a train on
  a day that was run.
- A pledge that would take a pool past its price is refused, and not trimmed.
- A day that's run early doesn't move the night, which then runs the next day. A night uses up a day
  even if no train runs, and nights that were missed in an outage are made up.
- Every owner stops being ready, including whoever did it, when a timetable or the orders are set
  (even to what they were), a train is sold, a pledge builds a siding, or an owner leaves or deletes
  their account. No other move does that, and nor does a refused one. Readiness that was saved
  before it could lapse stands, even if the plans had changed since.
- Once the season is over, nobody can join, trade, timetable or pledge, and the game can still be read.
- An owner who leaves, or deletes their account, loses their cash, pledges and trains. Past reports
  keep their company's and trains' names. They can't be invited to that game again, unless they
  left before the server kept a record of it.
- A game that ended before final standings were kept gets them from the owners that it had left.
- If the host leaves, open invitations lapse, and whoever has played longest becomes host. When the
  last owner leaves, the game and its reports are deleted.
- A member plays at most 20 games. A game has at most 50 open invitations and 365 days.
- A name has 1 to 40 characters. A game's places and companies have to differ by more than case.
