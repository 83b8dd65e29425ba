# Notes

## Open questions
SPEC.md is a short brief. These are the guesses that would cost the most if they're wrong.

- **Which stations does the line have?** One server mirrors one line with seven fixed stations.
  Bodies go through shoulder and neck, and sleeves through cuff. They meet at join, and the shirts
  go on through side, hem and check.
- **What happens to sleeves whose body was scrapped?** They may not go to another bundle, so they're
  scrapped when the bundle is joined, as is a body that lacks sleeves. Nothing is recut.
- **Does rework split a bundle?** No. The faulty pieces go back with the rest of their stack, and
  return straight to the station that found the fault.
- **When is a suggestion outdated?** As soon as it wouldn't be a sound thing to suggest any more.
  Age alone doesn't withdraw it, and nor does a better move turning up.
- **Who reports for an operator?** Terminals are shared, so any terminal may report for anyone. So
  a terminal can scrap a whole bundle, though `WRITEOFF` is for supervisors. No scrap can be undone.
- **What if most of a station's bundles are interrupted?** Those aren't timed, so a check that sends
  nearly every bundle back is shown at its standard speed. The alternative is to add up an
  operator's spells on a bundle.
- **Was a scrapped piece sewn first?** It's taken not to have been. Someone who sews 20 and then
  scraps 10 is timed at half their speed.
- **Should the board point out a bundle that's long overdue?** It doesn't. The forecast takes it to
  be finished now, however long it has been stuck.
- **When does an operator who is moved count at the new station?** At once, even with hours of a
  large bundle left on their old machine. The station may stop being shown as the slowest meanwhile.
- **May a station's last operator be moved?** Only if it has no work to come. So the shoulder's can
  be suggested away on taking its last bundle, and back after the next `CUT`. And one who sits idle
  at the hem is never suggested for an empty shoulder, though nothing can reach the hem until then.
- **Can a terminal hold a report and send it again much later?** Reports have no IDs, so it would
  count as a new one. A late `OUT` takes away the machine of an operator who has since come back.

## Rules that must always hold
1. Every piece that was cut is waiting, being sewn, finished or scrapped, and only one of those.
2. Sleeves are never joined to a body from another bundle.
3. A suggested move only uses an operator who is in and trained for the station, and a machine that
   works and is free.
4. A suggestion is withdrawn once it's outdated. Nobody can take one that was withdrawn, or take one
   twice.
5. Following a suggestion never just shifts the trouble: if the station that gives up an operator
   has work to come, it stays faster than the slowest one was.
6. No machine has two operators, and nobody is put on a machine that they aren't trained for.
7. A report that was answered with OK is never lost, and a display only shows what has been saved.
8. Whatever is being sewn has an operator who is in and a machine that works, and neither has a
   second bundle.
9. A display can't change anything, and a terminal can't do what's for supervisors.
10. There's a suggestion whenever some move is sound.

## Other rules
Bundles
- A bundle's number is never used again, even after it's finished or written off.
- An operator sews one bundle at a time, and may take any that's in their pile.
- Only the operator who has a bundle can scrap from it or send it back. Joined pieces are scrapped
  as whole shirts.
- A bundle that can't make one shirt any more is written off at once, even if someone is sewing its
  other half.
- Pieces that are being reworked can't be sent further back until that's done.
- If some of them are scrapped, the work to sew is at most the shirts that are left. `BUNDLE` still
  shows how many were sent back.

People and machines
- Clocking out gives up the machine. Clocking in makes an operator spare until they're moved.
- A broken machine's operator becomes spare.
- A bundle goes back on its pile if its operator clocks out or its machine breaks.
- An operator who is moved finishes their bundle on the old machine, which isn't free until then.
  They count toward the new station's rate at once.
- An operator can't lose the skill for the machine that they're at.

Speeds
- An operator's speed at a station is the median of their last five bundles there, of those in the
  last two hours. Failing that it's the median of the others' there, and then the station's
  standard, which is in src/speeds.stet. Of two in the middle, a median is the slower.
- A bundle is timed from `TAKE` to `DONE`, by the shirts that are left in it after scrap.
- It's only timed at a station that sewed it in one go, so not where it went back on the pile or
  was sent back from.
- Rework isn't timed, nor is a bundle that took under a second or over ten minutes a shirt.
- A station's rate is the sum of its operators' speeds, so one with nobody at it has a rate of 0.

The forecast
- It supposes that nothing more is cut, scrapped or sent back, that nobody moves, and that each
  operator takes the lowest number in their pile.
- A bundle that's overdue is taken to be finished now.
- A bundle that was interrupted counts as wholly unsewn at that station, here and in its pile.
- A station with nobody at it is never shown as running dry.

Suggestions
- There's one at a time, for the slowest station that some bundle has yet to be started at.
- A station with work to come gives up an operator only if it stays over 10% faster than the slowest.
- The best move leaves the slower of its two stations fastest. If moves tie, it's the one whose
  operator is missed least.
- A suggestion is reviewed in each command's own change, when it's accepted, and every 10 s. So one
  that's outdated only because its timings got old can stay on the board for up to 10 s.
- Making the suggested move with MOVE counts as taking it.
