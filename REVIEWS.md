# Reviews

## 2027-01-07, at ac0a489
One small bug, in the forecast. Nothing was found against the rules that must always hold.

### Bug: the forecast can show a station running dry that doesn't, or a minute early
Both cases were seen in the built server. Each begins on a new one, and is sent at once, so that
nobody is timed.

1. Seat `ann` at the shoulder, `bo` at the neck, `cy` at the cuff and `di` at the join. Send
   `CUT 1 15`, `CUT 2 20` and `CUT 3 50`. Have Ann, Bo and Cy each `TAKE` and `DONE` bundles 1 and
   2, and Ann and Cy do the same with 3. Send `BOARD`.
   - Right: `FORECAST join dry_in=- pile=0 idle=0`. The join's 35 shirts at 70 an hour take 30
     minutes, and so do the neck's 50 at 100. So bundle 3 arrives as Di comes free, and lasts past
     the hour. The board does say this when the 35 shirts are one bundle.
   - Got: `FORECAST join dry_in=29 pile=0 idle=0`.
2. Seat `ann` at the cuff, and send `CUT 1 6`, `CUT 2 7` and `BOARD`.
   - Right: `FORECAST cuff dry_in=6 pile=0 idle=54`, as with `CUT 1 13` alone. 13 shirts at 130 an
     hour take exactly 6 minutes, and README.md only allows for rounding down.
   - Got: `FORECAST cuff dry_in=5 pile=0 idle=54`.

It takes work that ends exactly on a minute, or just as other work does, so it's rare once people
have bundles in hand. In the random shifts below, whose clock moves by whole seconds, about 800
`FORECAST` lines in 30,000 boards were wrong, nearly all by one minute. In a few, `pile` was out by
up to 18 shirts, or `idle` by up to 6 minutes. Suggestions weren't affected.

### For the owner to decide
These follow README.md and NOTES.md, but could hurt. Each was tried.

- **One careless pair of scans can reverse the advice.** With two operators at each station, the
  join is slowest, at 140. One joiner sends `TAKE` and `DONE` 30 seconds apart for 20 shirts, as
  someone would who forgot to scan at the start. That's within the limits, and the untimed colleague
  is taken to match, so the join shows `rate=4798`. The board then suggests moving the colleague
  from the join to the side. Should a timing far above the standard count by itself?
- **`BACK` is `OK` when it doesn't seat someone.** After `OUT ann`, the board suggested her machine
  for Bo at once. Once that was accepted, `BACK ann` was `OK`, and her `TAKE` was `ERR unseated`.
  (See the open question in NOTES.md.) And after `IN` by habit, `BACK` is `OK` and leaves her spare.
- **A mistyped `CUT` can't be corrected.** After `CUT 2 200` for a bundle of 20, the only way out is
  `WRITEOFF 2`. That counts 600 pieces as scrapped for good, and `CUT 2 20` is then `ERR exists`.
- **After a kill, a data file that's been cut short still opens.** With half of it gone, the server
  started with 88 of 200 confirmed bundles, and only logged that it had dropped a torn line. A bad
  copy of the folder could do this. After a clean stop, the same cut is refused.

Four limits that the owner has already chosen behave as described: a late `OUT` takes away a bundle
in hand, a terminal can scrap a whole bundle, a bundle that's been stuck for hours is forecast as
finishing now, and a planned one drops out of the forecast after ten minutes.

### What was tried
- 400 random shifts of 700 steps against a separate model with exact fractions, through a caller
  that sets the clock, forward and back. It compared which commands are accepted, whether each
  suggestion is sound and best, and the figures on 30,000 boards. Only the bug above differed.
- In the built server: odd numbers, names, times and whitespace, long and cut-off lines, half-closed
  connections, wrong tokens, and many callers racing for one bundle or number.
- 15 kills and stops under eight writers. None of 205,000 confirmed bundles was lost.
- Data files cut short, damaged and deleted, a folder removed or replaced while in use, a second
  server on it, directly and by a link, and a file that can't grow. Data that the first two builds
  wrote opens as it was.
- A full line and plan, with 200 operators at mixed speeds. `BOARD` took 40 ms, and a report took
  under 0.1 s while eight displays asked for boards without a pause.
