# Notes

## Open questions
None.

## Rules that must always hold
1. Every piece that was cut is waiting, being sewn, finished or scrapped, and only one of those.
2. Sleeves are never joined to a body from another bundle.
3. No machine has two operators, and nobody is put on one that they aren't trained for. Whatever is
   being sewn has an operator who is in and a machine that works, and neither has a second bundle.
4. A suggested move only uses an operator who is in and trained for the station, and a machine that
   works and is free. It never just shifts the trouble: if the station that gives up the operator
   has work to come, it stays faster than the slowest one was.
5. There's a suggestion whenever some move is sound, and it's withdrawn once it's outdated. Nobody
   can take one that was withdrawn, or take one twice.
6. When a suggestion is made for someone with a bundle in hand, no equally good move uses someone
   without one.
7. A bundle that one operator sewed alone at a station is timed by all the time that they had it in
   hand there, however that was broken up, and nobody is timed by any other time or work. It's left
   untimed if it's outside README.md's limits, so no new timing is faster than four times the
   standard or includes a spell of over 12 hours, unless that spell ended under an earlier build.
8. A timing that counted at an operator's `TAKE` doesn't expire at that station while they hold the
   bundle.
9. A planned bundle is never also cut, so it's in no `PIECES` or `PILE` line and nobody can sew it.
   Unless it's expected, it has no effect on the forecast or on which moves are sound.
10. `BACK` changes no other operator's place and moves no bundle. When it can't safely seat someone,
    it answers `OK` and leaves them spare. Sending it or `OUT` twice in a row is the same as once.
11. A report that was answered with `OK` is never lost, unless the data file itself is cut short,
    and a display only shows what has been saved.
12. A display can't change anything, and a terminal can't do what's for supervisors.

## Other rules
Bundles
- A bundle's number is never used again, even after it's finished or written off.
- Terminals are shared, so any terminal may report for anyone. An operator may take any bundle in
  their pile.
- Only the operator who has a bundle can scrap from it or send it back. They may scrap all of it,
  and no scrap can be undone. Joined pieces are scrapped as whole shirts.
- Sleeves that lack a body, and a body that lacks sleeves, are scrapped when the bundle is joined.
  Nothing is recut.
- A bundle that can't make one shirt any more is written off at once, even if someone is sewing its
  other half.
- Rework moves the whole stack, which returns straight to the station that found the fault, and
  can't be sent further back meanwhile. If some of it is scrapped, the work to sew is at most the
  shirts that are left, though `BUNDLE` shows how many were sent back.

The cutting plan
- Planning a number again gives it the new size and time. Passing over one that was cut doesn't
  shift the others' times.
- A `CUT` needs no plan, and needn't match the plan's size or time. Until it's accepted, floor
  reports and `WRITEOFF` treat a planned number as unknown.
- A bundle is still expected at exactly an hour before it's due, and at exactly ten minutes after. A
  late one takes up room on the plan until it's cut, dropped or planned again.
- The 30 days limit the time that `PLAN` gives, and exactly 30 is allowed. Its later bundles may be
  due after that.
- Both ends of `UNPLAN`'s range have to be bundle numbers, so 0 is `ERR bad`. The numbers that it
  drops can be used again.

People and machines
- `BACK` goes by the machine that `CREW` showed just before the `OUT` that clocked the operator out,
  however long ago. They have none if they were spare then, have never been in, or were clocked out
  by a build that had no `BACK`. Removing the machine or the operator forgets it, even if the name
  is added again.
- Only how things stand at the `BACK` counts. So of two who left one machine, the first back gets
  it, and someone who came back as spare isn't seated when it comes free.
- `IN` and `BACK` change nothing for someone who is already in.
- A bundle goes back on its pile if its operator clocks out, or the machine that it's on breaks.
  Whoever is at a machine that breaks becomes spare.
- An operator who is moved finishes their bundle on the old machine, which is in use until then.
  They count toward the new station's rate at once.
- An operator can't lose the skill for the machine that they're at.
- An operator who is removed and added again is a new person. They have no timings, and a bundle
  that had a spell under that name before the removal isn't timed at that station.

Speeds
- A station's rate is the sum of its operators' speeds, so one with nobody at it has a rate of 0.
- An operator's speed at a station is the median of their last five timings there, of those whose
  `DONE` was within two hours. Failing that it's the median of the others' there, and then the
  station's standard, which is in src/speeds.stet. Of two in the middle, a median is the slower.
- While an operator has a bundle in hand, even for rework, the two hours at that bundle's station
  are measured from its latest `TAKE`, for untimed colleagues too. Otherwise they're from now.
- A spell runs from an operator's `TAKE` until the bundle leaves their hands, by `DONE`, `PUTBACK`,
  `REWORK`, `OUT` or `BROKEN`. Between spells they may sew other bundles, clock out or change
  machines, and the server may be restarted. A second operator's spell, however short, makes the
  bundle a shared one.
- Each station starts from nothing. Until the join, bodies and sleeves have their own spells.
- Sewing rework is never timed. Nor is it a spell at either station, even if it's put back.
- The limits on speed apply to the exact sum of the spells, which may be over 12 hours. A speed or a
  spell that's exactly at its limit is allowed.
- If the clock was set back so that a spell ends before it began, the bundle isn't timed at that
  station. A running server's clock stands still through a step back of up to a minute, so such a
  step only shortens a spell.
- An earlier build's timings and ended spells count as they were saved. A bundle that was saved as
  interrupted, by a build that kept no spells, isn't timed at that station.

The forecast
- It supposes that just the expected bundles are cut, that nothing is scrapped or sent back, that
  nobody moves, and that each operator takes the lowest number in their pile, planned or not. Of two
  who are free at once, the one who was added first takes first.
- An expected bundle joins the shoulder's and the cuff's piles when it's due, even if the line is
  full.
- Sewing times are exact, at each operator's speed in whole shirts an hour, so work that arrives
  just as an operator comes free is there for them.
- A bundle that was interrupted counts as wholly unsewn at that station, here and in its pile.
- A station with nobody at it is never shown as running dry, and has no idle time.
- An operator who was moved counts toward their new station's idle time, once they've finished the
  bundle on their old machine. A spare operator counts toward no station's.

Suggestions
- There's one at a time. A move is sound if it keeps rule 4, goes to the slowest station with work
  to come, and leaves the operator's own station over 10% faster than that, or with no work to come.
- A station has work to come if some bundle has yet to be started at it. While any bundle is
  expected, every station has.
- The best move leaves the slower of its two stations fastest. If moves tie, it's the one whose
  operator is missed least, and then rule 6 decides. At one station, what's left of a tie goes to
  the operator and the free machine that were added first.
- Only being unsound withdraws a suggestion. Age alone doesn't, and nor does a better move.
- A suggestion is reviewed in each command's own change, when it's accepted, and every 10 s. So when
  time alone changes which moves are sound, because timings get old or a planned bundle becomes
  expected or late, the suggestion can be up to 10 s behind.
- Making the suggested move with `MOVE` counts as taking it.
