# Notes

## Open questions
SPEC.md is a short brief. These are the guesses that would cost the most if they're wrong.

- **Which stations does the line have?** One server mirrors one line with seven fixed stations.
  Bodies go through shoulder and neck, and sleeves through cuff. They meet at join, and the shirts
  go on through side, hem and check.
- **What happens to sleeves whose body was scrapped?** They may not go to another bundle, so they're
  scrapped when the bundle is joined, as is a body that lacks sleeves. Nothing is recut.
- **Does rework split a bundle?** No. The faulty pieces go back with the rest of their stack, and
  return straight to the station that found the fault.
- **When is a suggestion outdated?** As soon as it wouldn't be a sound thing to suggest any more.
  Age alone doesn't withdraw it, and nor does a better move turning up.

## Rules that must always hold
1. Every piece that was cut is waiting, being sewn, finished or scrapped, and only one of those.
2. Sleeves are never joined to a body from another bundle.
3. A suggested move only uses an operator who is in and trained for the station, and a machine that
   works and is free.
4. A suggestion is withdrawn once it's outdated. Nobody can take one that was withdrawn, or take one
   twice.
5. Following a suggestion never leaves another station as slow as the one that it relieves.
6. No machine has two operators, and nobody is put on a machine that they aren't trained for.
7. A report that was answered with OK is never lost, and a display only shows what has been saved.
