# Reviews

## 2027-01-07, at ac0a489
One small bug, in the forecast. Nothing was found against the rules that must always hold.

### Bug: the forecast can show a station running dry that doesn't, or a minute early
Both cases were seen in the built server. Each begins on a new one, and is sent at once, so that
nobody is timed.

1. Seat `ann` at the shoulder, `bo` at the neck, `cy` at the cuff and `di` at the join. Send
   `CUT 1 15`, `CUT 2 20` and `CUT 3 50`. Have Ann, Bo and Cy each `TAKE` and `DONE` bundles 1 and
   2, and Ann and Cy do the same with 3. Send `BOARD`.
   - Right: `FORECAST join dry_in=- pile=0 idle=0`. The join's 35 shirts at 70 an hour take 30
     minutes, and so do the neck's 50 at 100. So bundle 3 arrives as Di comes free, and lasts past
     the hour. The board does say this when the 35 shirts are one bundle.
   - Got: `FORECAST join dry_in=29 pile=0 idle=0`.
2. Seat `ann` at the cuff, and send `CUT 1 6`, `CUT 2 7` and `BOARD`.
   - Right: `FORECAST cuff dry_in=6 pile=0 idle=54`, as with `CUT 1 13` alone. 13 shirts at 130 an
     hour take exactly 6 minutes, and README.md only allows for rounding down.
   - Got: `FORECAST cuff dry_in=5 pile=0 idle=54`.

It takes work that ends exactly on a minute, or just as other work does, so it's rare once people
have bundles in hand. In the random shifts below, whose clock moves by whole seconds, about 800
`FORECAST` lines in 30,000 boards were wrong, nearly all by one minute. In a few, `pile` was out by
up to 18 shirts, or `idle` by up to 6 minutes. Suggestions weren't affected.

### For the owner to decide
These follow README.md and NOTES.md, but could hurt. Each was tried.

- **One careless pair of scans can reverse the advice.** With two operators at each station, the
  join is slowest, at 140. One joiner sends `TAKE` and `DONE` 30 seconds apart for 20 shirts, as
  someone would who forgot to scan at the start. That's within the limits, and the untimed colleague
  is taken to match, so the join shows `rate=4798`. The board then suggests moving the colleague
  from the join to the side. Should a timing far above the standard count by itself?
- **`BACK` is `OK` when it doesn't seat someone.** After `OUT ann`, the board suggested her machine
  for Bo at once. Once that was accepted, `BACK ann` was `OK`, and her `TAKE` was `ERR unseated`.
  (See the open question in NOTES.md.) And after `IN` by habit, `BACK` is `OK` and leaves her spare.
- **A mistyped `CUT` can't be corrected.** After `CUT 2 200` for a bundle of 20, the only way out is
  `WRITEOFF 2`. That counts 600 pieces as scrapped for good, and `CUT 2 20` is then `ERR exists`.
- **After a kill, a data file that's been cut short still opens.** With half of it gone, the server
  started with 88 of 200 confirmed bundles, and only logged that it had dropped a torn line. A bad
  copy of the folder could do this. After a clean stop, the same cut is refused.

Four limits that the owner has already chosen behave as described: a late `OUT` takes away a bundle
in hand, a terminal can scrap a whole bundle, a bundle that's been stuck for hours is forecast as
finishing now, and a planned one drops out of the forecast after ten minutes.

### What was tried
- 400 random shifts of 700 steps against a separate model with exact fractions, through a caller
  that sets the clock, forward and back. It compared which commands are accepted, whether each
  suggestion is sound and best, and the figures on 30,000 boards. Only the bug above differed.
- In the built server: odd numbers, names, times and whitespace, long and cut-off lines, half-closed
  connections, wrong tokens, and many callers racing for one bundle or number.
- 15 kills and stops under eight writers. None of 205,000 confirmed bundles was lost.
- Data files cut short, damaged and deleted, a folder removed or replaced while in use, a second
  server on it, directly and by a link, and a file that can't grow. Data that the first two builds
  wrote opens as it was.
- A full line and plan, with 200 operators at mixed speeds. `BOARD` took 40 ms, and a report took
  under 0.1 s while eight displays asked for boards without a pause.

## 2027-01-07, at 96b9a68
No new bug. This looked where the review above didn't: displays, crowds of connections, years of
data, going back a build, and the gaps that NOTES.md names. The forecast's bug above is still open.

### For the owner to decide
README.md and NOTES.md allow these, but they could hurt. The first three were seen in the built
server, and the last two through a caller that sets the clock.

- **A slow display falls further and further behind.** With a `CUT` every second, a display that
  took 2 s over each board still showed a suggestion 61 s after it was withdrawn. At 1 s a board,
  with two changes a second, it was 120 s behind after four minutes. Only `BOARD at=` gives it away.
  src/displays.stet says that a slow display skips boards, and a test shows it on the simulated
  network. But over real TCP, that test's 40 s pause skipped none of 81. Should the server skip
  them, or should README.md tell displays to read all that has arrived and draw only the last?
- **A suggestion can pick someone who can't come for an hour, over someone who's free.** Seat Ann
  and Bo at the shoulder, both also trained for the join, and one operator at each other station.
  Ann takes a bundle of 200, which is 67 minutes' work, and Bo's hands are empty. With 100 shirts
  waiting at the join, add a machine there. The board suggests Ann. Once that's accepted, the join
  has `rate=140 slowest=no`, though nobody more will sew there within the hour. Should a tie go to
  whoever is free first?
- **Following a suggestion at the next machine shows it as withdrawn.** With `m1` and `m2` both free
  at the shoulder, the board suggests Ann for `m1`. After `MOVE ann m2`, displays show
  `WITHDRAWN 1 … why=operator`, though she went to the station that was asked for.
- **The slowest station is forgotten while it sews a long bundle.** With two operators at each
  station, one checker takes four hours over 200 shirts, and starts on another 200. The check has
  `rate=100 slowest=yes`, and a move to it is suggested. Two hours later, with that bundle still in
  hand, the timing has expired. The check is back at the standard `rate=220`, the join is called
  slowest, and the suggestion is withdrawn. Should a timing last until the operator's next `DONE`?
- **A large bundle that's left in hand overnight is timed.** With two operators at each station, one
  at the shoulder takes 100 shirts, forgets `OUT`, and sends `DONE` 16 hours later. That's under ten
  minutes a shirt, and yesterday's timings have expired, so both are taken to sew 6 an hour. The
  shoulder goes from `rate=360` to `rate=12`, and the board suggests taking someone from the join,
  which is really the slowest. It's the slow twin of the careless scans above.

One more limit that the owner has already chosen behaves as described. A checker who sews 20 at the
standard speed and scraps 10 halves the check's rate, which can draw a suggestion.

### What was tried
All in the built server, and nothing was wrong.

- 40 displays that kept reconnecting under a busy writer. None of 10,000 boards went backward, or
  began without a confirmed report. On a quiet line, each change arrived within half a second, and a
  board every 10 s. Also input after `WATCH`, and a display that half-closes or stops reading.
- 1,200 strangers that sent nothing or one byte, against 704 slots. Terminals still signed in at
  once, and no client that had signed in was dropped. Empty, malformed and odd token settings.
- On a full line and plan, batches of 1,000 `BOARD`s and thousands of other requests, sent without
  waiting. All were answered, and nobody else's report waited over 50 ms. 500 displays that sent
  `WATCH` at the same moment did hold up a report for 4 s.
- 800,000 bundles that had left the line, which took 31 MB of memory and 95 MB of disk. After a
  kill, the server started in 1.2 s with the same totals.
- A file that couldn't grow and then could. Reports were accepted again with no restart.
- 40 copies of the data folder, taken during writes. Each opened with all that had been confirmed.
- Upgrading from the builds before spells, the plan and `BACK`, after a stop and after a kill, and
  then going back. Once `PLAN` and `OUT` had been used, each old build refused the data unharmed.
- README.md's example, as it's written.
