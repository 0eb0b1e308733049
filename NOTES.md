# Notes

## What must always hold
1. Two trains are never on the same stretch of single track.
2. A train is released only when it has a place to wait that fits its length, and the line never
   locks up: every train that sets out gets to the other end.
3. Every minute of delay has exactly one recorded cause and exactly one origin, so a run's delays and
   its origins each add up to how late it is.
4. Once a train has been held at a place for 30 minutes, no train that has waited less is released
   to overtake it, unless the waiting run is sure to be canceled.
5. The order that the owners joined in changes no train's times, takings or blame.
6. Only a game's owners can see it, and only its host sets its priorities, breakdowns and
   compensation.
7. No account is given starting capital twice in one game.
8. A company's name is never given to a second owner in the same game, unless the first left before
   the server kept such names.
9. Nobody else spends an owner's money. A pledge stays theirs until it builds its siding, which
   grows only when its whole price has been paid, and by the length that was paid for.
10. Compensation only moves money between owners, so each day the crowns paid equal the crowns
    received. No run is compensated for more than its refunds.
11. Each day is dispatched and paid exactly once, and its report never changes.
12. A day is run early only on the timetables, sidings and orders that stood when each owner last
    said that they were ready.
13. Once a season is over, its final standings never change.
14. Until a day is run, no reply depends on the seed, not even a trial of that day.
15. A trial is dispatched and paid by the same rules as a real day, but changes nothing in the game:
    no cash, readiness, report or accounts.

## Other rules
These are the rules that neither SPEC.md nor README.md gives.

### Running trains
- Each train starts the day at the yard that its timetable names.
- A canceled run earns and costs nothing, and its wait up to midnight counts as delay.
- A train never leaves early, cuts a stop short or makes up time.
- A train may be booked to stop where it doesn't fit, or where there's no siding. It keeps its single
  track meanwhile.
- Two trains that face the same way may share a place, unless two oncoming trains fill a place
  anywhere ahead of them.

### Priority and blame
- A train's wait is counted at the place where it's standing, and leaves out its booked stop and a
  late `previous_run`.
- Trains of equal priority that have waited equally long are ordered by a lot that changes each day.
- A train gives way by when the other is expected, which allows for all of a breakdown from the
  moment that the other sets out on that leg. It doesn't give way to a run whose train can't turn
  round before midnight.
- A train that has single track on the route is blamed before one at a full place. Of the two at a
  full place, one that's going the same way comes first, and then the day's lot decides.
- A train with several reasons to give way names one that's queuing for its single track, or else a
  more important one that's coming, or else one that it would overtake.

### Breakdowns and trials
- A run breaks down at most once, between two places, for 10 to 45 minutes. Its luck depends only on
  the host's seed and rate, the day, the train's number and which of its runs it is. So a train
  that's sold and bought again gets new luck.
- In a trial, the trial's number takes the place of the host's seed, but trial 7 isn't seed 7. A
  trial's luck is the same in every game.
- A `trial` that isn't from 1 to 100, or is empty, gets 400 before the game is looked up.

### Money
- Running at a loss can take cash below zero, as compensation can. Neither touches a pledge. An owner
  in debt can't buy a train or raise a pledge, but can lower one, and their trains still run.
- A pledge that would take a pool past its price is refused, and not trimmed.
- The season's accounts list a company once it has had a train on a day that was run.

### Games and owners
- A day that's run early doesn't move the night, which then runs the next day. A night uses up a day
  even if no train runs, and nights that were missed in an outage are made up.
- Once the season is over, nobody can join, trade, timetable or pledge, and the game can still be read.
- An owner who leaves, or deletes their account, loses their cash, pledges and trains. Past reports
  keep their company's and trains' names.
- If the host leaves, open invitations lapse, and whoever has played longest becomes host. When the
  last owner leaves, the game and its reports are deleted.
- A game has at most 50 open invitations and 365 days.
- A name has 1 to 40 characters. A game's places have to differ by more than case, and a timetable or
  a pledge may name one in any case.

### Data from older servers
- A report that was saved before there were origins shows them too.
- A game that ended before final standings were kept gets them from the owners that it had left.
- Someone who left a game before the server kept a record of leavers can be invited to it again.
