# Reviews

## 2027-01-07, at 7f54e1f

**No bug was found.** All of this was tried on the built server:

- About 4,700 random games, with up to 24 places and eight owners, and with extreme seeds. A trial and
  two real days of each were checked against a separate model of track, times, fares, refunds,
  origins and compensation. Cash and the accounts matched the reports.
- 380 days that the first release had stored. They keep their figures, and have the right origins.
- Odd values of `trial`, times, names, orders and pledges, and the spread of luck over 1,000 trials.
- A stranger on every route of a game, repeated requests, eight requests at once, and an account
  that was deleted and made again.
- Six kills in mid-season, a real night, a night missed in an outage, a second server on the same
  data, and a journal cut short. No day was lost or paid twice, and the last two are refused.
- README.md's first day, and test/largest.py, whose slowest request took under half a second.

### For the owner to decide

Each of these follows from a rule or a gap that README.md or NOTES.md names, and could hurt a player.

1. **Getting a rival's run canceled costs nothing, though delaying it does.** On the usual line, at
   100 percent compensation, Ann's local with five wagons is booked from Aberlyn at 20:00, and makes
   170. Bo books a goods train with 14 wagons from Highcross at 19:30, to stop 30 minutes everywhere.
   Her run is canceled, and his train is the origin of all 240 minutes. She makes 0, and he makes 91
   and pays nothing, since a canceled run has no refunds. Should a canceled run be compensated?
2. **Deleting an account and signing up again brings new capital, even under the same name.** Ann
   invited `eve`, who joined, paid 2,500 for a siding, deleted her account and signed up again.
   After four rounds the siding had gone from 200 m to 600 m, and Ann still had 10,000. It takes the
   host's invitation, and never two of Eve's accounts at once. Should rivals have a say in who joins?
3. **A newcomer inherits the accounts of a company that has left.** Bo lost 120, paid 40 in
   compensation and left. Cy joined under Bo's company name, and the accounts showed those figures
   under what was now his name, though he had never had a train. Cash isn't affected. Should the
   name of a company that has left be refused?

The owner has already accepted three more, which are as README.md describes. Two games with the same
chosen seed had the same breakdowns, so a host can rehearse a day. `ann` followed by a zero-width
space was accepted beside `ann`. The largest games left 163 MB on disk.
