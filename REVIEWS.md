# Reviews

## 2027-01-07, at 7f54e1f

**No bug was found.** All of this was tried on the built server:

- About 4,700 random games, with up to 24 places and eight owners, and with extreme seeds. A trial and
  two real days of each were checked against a separate model of track, times, fares, refunds,
  origins and compensation. Cash and the accounts matched the reports.
- 380 days that the first release had stored. They keep their figures, and have the right origins.
- Odd values of `trial`, times, names, orders and pledges, and the spread of luck over 1,000 trials.
- A stranger on every route of a game, repeated requests, eight requests at once, and an account
  that was deleted and made again.
- Six kills in mid-season, a real night, a night missed in an outage, a second server on the same
  data, and a journal cut short. No day was lost or paid twice, and the last two are refused.
- README.md's first day, and test/largest.py, whose slowest request took under half a second.

### For the owner to decide

Each of these follows from a rule or a gap that README.md or NOTES.md names, and could hurt a player.

1. **Getting a rival's run canceled costs nothing, though delaying it does.** On the usual line, at
   100 percent compensation, Ann's local with five wagons is booked from Aberlyn at 20:00, and makes
   170. Bo books a goods train with 14 wagons from Highcross at 19:30, to stop 30 minutes everywhere.
   Her run is canceled, and his train is the origin of all 240 minutes. She makes 0, and he makes 91
   and pays nothing, since a canceled run has no refunds. Should a canceled run be compensated?
2. **Deleting an account and signing up again brings new capital, even under the same name.** Ann
   invited `eve`, who joined, paid 2,500 for a siding, deleted her account and signed up again.
   After four rounds the siding had gone from 200 m to 600 m, and Ann still had 10,000. It takes the
   host's invitation, and never two of Eve's accounts at once. Should rivals have a say in who joins?
3. **A newcomer inherits the accounts of a company that has left.** Bo lost 120, paid 40 in
   compensation and left. Cy joined under Bo's company name, and the accounts showed those figures
   under what was now his name, though he had never had a train. Cash isn't affected. Should the
   name of a company that has left be refused?

The owner has already accepted three more, which are as README.md describes. Two games with the same
chosen seed had the same breakdowns, so a host can rehearse a day. `ann` followed by a zero-width
space was accepted beside `ann`. The largest games left 163 MB on disk.

## 2027-01-07, again, at d65064f

**One bug was found.**

### Bug: lesser trains can keep the top-ranked train waiting all day

**Input.** The usual line, with the usual priorities (express first) and `breakdown_percent` 0. Ann's
No. 1 is an express with five wagons, booked from Aberlyn at 09:00 with no stops. Bo has four goods
trains with one wagon each. Each has nine departures, two hours apart, and every run stops 5 minutes
at Summit and 20 at Blackwood. Run day 1.

| Train | From | First departure |
|-|-|-|
| No. 2 | Aberlyn | 06:00 |
| No. 3 | Highcross | 06:00 |
| No. 4 | Aberlyn | 06:30 |
| No. 5 | Highcross | 06:30 |

**The right answer.** README.md says, "Track is kept for a train that's queuing for it, and once one
has been held at a place for 30 minutes, it goes ahead of every kind." The express is held at
Fernbridge from 09:08, and the host ranks it first too. So No. 2, which gets there at 10:19, should
wait behind it. The express could then leave at 10:28, when there's room at Blackwood.

**What it did.** No. 2 left at 10:19, over the track that the express was waiting for. Ten goods runs
went ahead of it like that, and none of them was held at Fernbridge for a minute. The express left at
25:07, **959 minutes late**, and Ann lost 223, where alone she'd make 231. Days 3, 4 and 5 were the
same, and on days 2 and 6 it was 51 minutes late.

**It can cancel a run too.** Give the express ten wagons, and replace the goods trains with five
one-wagon locals, of two owners. They leave every two hours until midnight, and stop only at Summit,
for 30 minutes. Nos. 2, 4 and 6 begin from Aberlyn at 06:00, 06:45 and 07:30, and Nos. 3 and 5 from
Highcross at 06:00 and 06:45. On day 1 the express was held for 900 minutes, all shown as
`single_track`, and canceled. After its first half hour, ten locals left its yard ahead of it.

Milder cases are common. In 414 of 10,494 random days on the usual line, with four to eight runs
each, a train that had been held for 30 minutes was passed by one that hadn't, and that could have
waited there.

### What else was tried

All of this was on the built server, and showed no bug:

- Outages of 5, 10 and 400 nights, with four kills while they were made up. A scratch copy wrote the
  overdue games. Cash and the accounts matched the reports, and 365 made-up nights matched the same
  season played by hand. The largest season caught up in about 15 seconds, while other writes went on.
- A largest season played across three releases (257f121, e7ae66d and this one). Its accounts were
  right, and were served to eight owners at once, and while the game was being deleted.
- Eight accounts deleted at once, with 20 of the largest games, and then a kill. All were swept away.
- Odd patches of the orders, extreme seeds kept through a later patch, odd ids and day numbers, and
  invitations to names that aren't ASCII.
- A 21st game, idempotency keys across owners and games and after leaving, and a logged-out token.

### For the owner to decide

The first review's three questions are still open. These follow from NOTES.md and README.md too.

4. **A train that's out after midnight doesn't meet the next day's trains,** since each day starts
   with an empty line. Two 600 m goods trains were booked, from Aberlyn at 23:50 and from Highcross at
   00:00. Day 1 has one at Summit at 24:28, and day 2 has the other there at 00:28. So they pass at
   a 100 m siding, with no delay or compensation. One crowded day ran until 121:58. Should SPEC.md's
   rule about single track hold from one day to the next?
5. **Eight accounts can keep 153 eight-owner seasons, where README.md's warning on storage says 20.**
   When a season is over, seven of them leave, and the eighth keeps it with its reports. This was
   tried with one-day seasons. At README.md's 200 MB for the largest, it would be about 30 GB and not
   4. Is it still acceptable that storage has no limit?
