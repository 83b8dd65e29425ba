# Notes

## Open questions
None.

## Rules that must always hold
1. Every piece that was cut is waiting, being sewn, finished or scrapped, and only one of those.
2. Sleeves are never joined to a body from another bundle.
3. A suggested move only uses an operator who is in and trained for the station, and a machine that
   works and is free.
4. A suggestion is withdrawn once it's outdated. Nobody can take one that was withdrawn, or take one
   twice.
5. Following a suggestion never just shifts the trouble: if the station that gives up an operator
   has work to come, it stays faster than the slowest one was.
6. No machine has two operators, and nobody is put on a machine that they aren't trained for.
7. A report that was answered with OK is never lost, unless the data file itself is cut short, and a
   display only shows what has been saved.
8. Whatever is being sewn has an operator who is in and a machine that works, and neither has a
   second bundle.
9. A display can't change anything, and a terminal can't do what's for supervisors.
10. There's a suggestion whenever some move is sound.
11. Nobody is timed by work that someone else did, or by time when the bundle wasn't in their hands.
12. A bundle that one operator sewed alone at a station is timed by all the time they spent on it
    there, however it was broken up, if that's within the limits.
13. No bundle is ever both planned and cut, so nothing counts it twice.
14. Until it's cut, a planned bundle is in no `PIECES` or `PILE` line, and nobody can sew it.
15. A planned bundle that isn't expected has no effect on the forecast or on which moves are sound.
16. `BACK` changes no other operator's place, and moves no bundle.
17. Sending `OUT` or `BACK` twice in a row does the same as sending it once.
18. No new timing is faster than four times its station's standard, or includes a spell of over 12
    hours. Only a spell that ended under an earlier build is excepted.
19. A timing that counted at an operator's `TAKE` doesn't expire at that station while they hold the
    bundle.
20. When a suggestion is made for someone with a bundle in hand, no equally good move uses someone
    without one.
21. When `BACK` can't safely seat someone, it answers `OK` and leaves them spare.

## Other rules
The line
- One server mirrors one line, with seven fixed stations.
- Terminals are shared, so any terminal may report for anyone. It may scrap a whole bundle, though
  `WRITEOFF` is for supervisors. No scrap can be undone.
- Reports have no IDs, so one that's sent again late is a new report.

Bundles
- A bundle's number is never used again, even after it's finished or written off.
- An operator sews one bundle at a time, and may take any that's in their pile.
- Only the operator who has a bundle can scrap from it or send it back. Joined pieces are scrapped
  as whole shirts.
- Sleeves that lack a body, and a body that lacks sleeves, are scrapped when the bundle is joined.
  Nothing is recut.
- A bundle that can't make one shirt any more is written off at once, even if someone is sewing its
  other half.
- Rework moves the whole stack, which returns straight to the station that found the fault.
- Pieces that are being reworked can't be sent further back until that's done.
- If some of them are scrapped, the work to sew is at most the shirts that are left. `BUNDLE` still
  shows how many were sent back.

The cutting plan
- Planning a number again gives it the new size and time. A number that was ever cut is passed over,
  and the others keep the times that they'd have had.
- An accepted `CUT` takes its number off the plan, whatever its size or time, and needs no plan.
  Until then, floor reports and `WRITEOFF` treat the number as unknown.
- A planned bundle is expected from an hour before it's due until ten minutes after, both included.
  After that it's late. It stays on the plan, and takes up room there, until it's cut, dropped or
  planned again.
- A number that's dropped from the plan stays free.
- The 30 days limit the time that `PLAN` gives, and exactly 30 is allowed. Its later bundles may be
  due after that.
- Both ends of `UNPLAN`'s range have to be bundle numbers, so 0 is `ERR bad`.

People and machines
- Clocking out gives up the machine, so it may be suggested or given to someone else. `IN` makes an
  operator spare until they're moved.
- An operator's own machine is the one that `CREW` showed just before the `OUT` that clocked them
  out, however long ago. They have none if they were spare then, have never been in, or were clocked
  out by a build that had no `BACK`. Removing the machine or the operator forgets it, even if the
  name is added again.
- `BACK` puts an operator at their own machine if it works, they're trained for it, and it has
  nobody at it and no bundle on it. Otherwise they're spare, and aren't seated when that changes.
  Only how things stand at the `BACK` counts. Of two who left one machine, the first back gets it.
- `IN` and `BACK` change nothing for someone who is already in.
- A broken machine's operator becomes spare.
- A bundle goes back on its pile if its operator clocks out or its machine breaks.
- An operator who is moved finishes their bundle on the old machine, which isn't free until then.
  They count toward the new station's rate at once.
- An operator can't lose the skill for the machine that they're at.
- An operator who is removed and added again is a new person. They have no timings, and a bundle
  that had a spell under that name before the removal isn't timed at that station.

Speeds
- An operator's speed at a station is the median of their last five bundles there, of those in the
  last two hours. Failing that it's the median of the others' there, and then the station's
  standard, which is in src/speeds.stet. Of two in the middle, a median is the slower.
- While an operator has a bundle in hand, even for rework, their timings at that bundle's station
  count just as they did at its latest `TAKE`, for untimed colleagues too. At their other stations,
  and once it leaves their hands, the two hours run up to now.
- A spell runs from an operator's `TAKE` until the bundle leaves their hands, by `DONE`, `PUTBACK`,
  `REWORK`, `OUT` or `BROKEN`. Time on a pile, or away for rework, is in no spell.
- When a bundle is passed on from a station, and one operator had every spell on it there, they're
  timed by the sum of those spells. They may have sewn other bundles, clocked out or changed
  machines in between, and the server may have been restarted.
- If a second operator had a spell on it there, however short, nobody is timed by it there.
- A timing counts the shirts that are left after scrap, so scrapped pieces count as unsewn.
- Sewing rework is never timed. Nor is it a spell at either station, even if it's put back.
- Each station starts from nothing. Until the join, bodies and sleeves have their own spells.
- A bundle isn't timed if the exact sum is faster than four times the station's standard, or over
  ten minutes a shirt. Exactly either is allowed. A timing's two hours run from the `DONE`.
- If any one spell is over 12 hours, the bundle isn't timed at that station. Exactly 12 is allowed,
  and the sum may be longer.
- Timings and ended spells that an earlier build saved aren't judged again. A spell that was still
  running is judged when it ends, and a sum at the `DONE`.
- If the clock was set back so that a spell ends before it began, the bundle isn't timed at that
  station. A running server's clock stands still through a step back of up to a minute, so such a
  step only shortens a spell.
- A bundle that was saved as interrupted, by a build that kept no spells, isn't timed at that
  station.
- A station's rate is the sum of its operators' speeds, so one with nobody at it has a rate of 0.

The forecast
- It supposes that just the expected bundles are cut, that nothing is scrapped or sent back, that
  nobody moves, and that each operator takes the lowest number in their pile, planned or not.
- An expected bundle joins the shoulder's and the cuff's piles when it's due, or now if that has
  passed, even if the line is full.
- Sewing times are exact, at each operator's speed in whole shirts an hour. Only the printed minutes
  are rounded down.
- At every station, work that arrives just as an operator comes free is there for them.
- A bundle that's overdue is taken to be finished now, however long it has been stuck.
- A bundle that was interrupted counts as wholly unsewn at that station, here and in its pile.
- A station with nobody at it is never shown as running dry, and has no idle time.
- An operator who was moved counts toward their new station's idle time, once they've finished the
  bundle on their old machine. A spare operator counts toward no station's.

Suggestions
- There's one at a time, for the slowest station with work to come.
- A station has work to come if some bundle has yet to be started at it. While any bundle is
  expected, every station has.
- A station with work to come gives up an operator only if it stays over 10% faster than the slowest,
  so it keeps its last one.
- Only being unsound withdraws a suggestion. Age alone doesn't, and nor does a better move.
- The best move leaves the slower of its two stations fastest. If moves tie, it's the one whose
  operator is missed least. If they still tie, one whose operator has no bundle in hand comes first.
- A suggestion is reviewed in each command's own change, when it's accepted, and every 10 s. So when
  time alone changes which moves are sound, because timings get old or a planned bundle becomes
  expected or late, the suggestion can be up to 10 s behind.
- Making the suggested move with `MOVE` counts as taking it. A move to another machine doesn't.
