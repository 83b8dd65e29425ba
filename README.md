# Sewing Line Balance Board

This is a TCP server that helps the supervisors of one T-shirt line keep it balanced. Bundles of cut
cloth pass through seven stations, and each bundle's bodies and sleeves meet again at the join.

    bodies:   shoulder - neck \
                               join - side - hem - check
    sleeves:             cuff /

Operators report each bundle that they take and pass on. From those reports, and the cutting room's
plan if it's given one, the server projects the next hour, shows which station will run dry, and
suggests whom to move to the slowest one. Floor displays are sent this board as it changes.

## Running it
These commands build the server and start it, with its data in the folder `data`.

    stet build
    SUPERVISOR_TOKENS=sam:change-this-token tmp/main --listen 127.0.0.1:7000 --data data

`SUPERVISOR_TOKENS`, and the optional `TERMINAL_TOKENS` and `DISPLAY_TOKENS`, each hold
`name:token` pairs with commas between them. Make each token from 16 random bytes. Nothing is
encrypted, so keep the server on the plant's own network. A new build opens an earlier one's data,
but the earlier one may then refuse it, so back up the data folder before you upgrade.

## An example
Start the server as above, with no data yet, and paste this into another bash. It defines `send`,
which prints any reply but `OK`, and `hire`, which seats a new operator at a new machine.

    exec 3<> /dev/tcp/127.0.0.1/7000
    send() {
      for request; do
        echo "$request" >&3
        while read -r line <&3 && [[ $line != OK ]]; do
          echo "$line"
          [[ $line == ERR* ]] && break
        done
      done
    }
    hire() { send "MACHINE $2 $3" "OPERATOR $1 ${*:3}" "IN $1" "MOVE $1 $2"; }

Now staff the line, with two operators at the shoulder, of whom Bo can also sew the join. Then cut
15 bundles of 10 shirts, pass the first one on as far as the join, and add a free machine there.

    send 'LOGIN supervisor change-this-token'
    hire ann m1 shoulder; hire bo m2 shoulder join; hire cy m3 neck; hire di m4 cuff
    hire ed m5 join; hire flo m6 side; hire gus m7 hem; hire hal m8 check
    for number in {1..15}; do send "CUT $number 10"; done
    send 'TAKE ann 1' 'DONE ann 1' 'TAKE cy 1' 'DONE cy 1' 'TAKE di 1' 'DONE di 1'
    send 'MACHINE m9 join' BOARD

Look for these lines on the board.

    PILE join shirts=10 waiting=1 sewing=-
    STATION join operators=1 rate=70 slowest=yes
    FORECAST shoulder dry_in=23 pile=0 idle=73
    FORECAST join dry_in=8 pile=30 idle=0
    OUTPUT shirts=40
    SUGGEST 1 operator=bo from=m2 to=m9 station=join

Both halves of bundle 1 are waiting at the join. Those scans were too quick to count as sewing, so
everyone is taken to work at their station's standard speed. The join holds the line back, at 70
shirts an hour. It will wait briefly for its second bundle, but 30 shirts will be piled there in an
hour. Meanwhile the shoulder will run dry in 23 minutes, and its two operators will be idle for 73
minutes between them. So the board suggests moving Bo, and a supervisor who agrees accepts that.

    send 'ACCEPT 1' BOARD

The board now has these lines, and a `TAKEN 1` line in place of the suggestion.

    STATION join operators=2 rate=140 slowest=no
    STATION side operators=1 rate=80 slowest=yes
    OUTPUT shirts=50

Ten more shirts will be finished within the hour. The side is now the slowest, but it has no free
machine and nobody else is trained for it, so nothing more is suggested.

## The protocol
A request is one line of words. The reply is `ERR word`, or else any lines of data and then `OK`.
src/rejection.stet explains each word but `down`, which means that the server is full or couldn't
save. The first line has to be `LOGIN role token`. Each role may also do what those above it may.

| Role | Request | What it does |
|-|-|-|
| display | `BOARD` | Returns the board |
| | `WATCH` | Sends the board now, within about half a second of each change, and every 10 s. Send nothing after it |
| | `BUNDLE number`, `CREW` | Shows where a bundle's pieces are, or lists the operators and machines |
| terminal | `CUT number shirts` | Starts a bundle, with a body and two sleeves for each shirt, and takes its number off the plan |
| | `TAKE operator number` | Starts on a bundle from the pile at the operator's station |
| | `TAKE operator number number` | The same at the join, with the bodies' ticket and the sleeves' |
| | `DONE operator number` | Passes the bundle on |
| | `PUTBACK operator number` | Returns it to the pile |
| | `REWORK operator number station shirts` | Sends it to an earlier station, to have that many shirts' worth sewn again |
| | `SCRAP operator number part count OF had` | Scraps `bodies`, `sleeves` or `shirts`, as in `SCRAP ann 1 bodies 2 OF 20` |
| | `IN operator`, `OUT operator` | Clocks in as spare, or clocks out |
| | `BACK operator` | Clocks in at the machine that they clocked out from. They're spare if there's none, or it's broken or in use, or they're no longer trained for it |
| | `BROKEN machine`, `FIXED machine` | Takes a machine out of use, or puts it back |
| supervisor | `ACCEPT id` | Makes the suggested move |
| | `MOVE operator machine` | Makes any move to a free machine that the operator is trained for |
| | `WRITEOFF number` | Scraps all that's left of a bundle |
| | `PLAN first last shirts time seconds` | Plans the bundles from `first` to `last`. The first is due at `time`, and each of the rest that many seconds after the one before |
| | `UNPLAN first last` | Drops any planned bundles in that range |
| | `OPERATOR name station…` | Adds an operator, or replaces the stations that they're trained for |
| | `MACHINE name station` | Adds a machine |
| | `REMOVE OPERATOR name`, `REMOVE MACHINE name` | Removes an operator who is out, or a machine that isn't in use |

`OK` means that the change is on disk. After `ERR down` or no reply, it may or may not be, and it's
safe to send the same line again, until something else is reported for that operator, machine or
planned number. After that it counts as a new report, so a late `OUT` undoes the `IN` that followed
it. The server closes the connection after `ERR down`, a failed `LOGIN`, or a line that isn't a
request.

A name is 1 to 32 lower-case letters, digits and hyphens, and doesn't begin with a hyphen. A bundle
has a number from 1 to 999,999,999, and up to 1,000 shirts. The line holds 1,000 bundles at a time,
200 operators and 200 machines.

The plan holds another 1,000 bundles, and a `PLAN` that would go over is `ERR full`. One `PLAN`
names up to 1,000. Its `time` is in UTC, in just the form `2027-01-07T08:00:00Z`, and within 30 days
of now either way. Its `seconds` is from 0 to 3,600. It passes over numbers that were ever cut, and
is `ERR exists` if all were. Until a planned bundle is cut, `BUNDLE` answers with the one line
`PLANNED number shirts= due=`.

## The board
`-` stands for none. There's a `PILE`, a `STATION` and a `FORECAST` line for each station.

| Line | What it says |
|-|-|
| `BOARD at=` | When it was drawn, in UTC |
| `PIECES cut= waiting= sewing= finished= scrapped=` | Where every piece that was ever cut is |
| `PILE station shirts= waiting= sewing=` | The shirts' worth that's ready to sew, and the bundles that are waiting and being sewn |
| `UNMATCHED bodies= sleeves=` | The bundles that have only that half at the join |
| `STATION station operators= rate= slowest=` | Its shirts an hour, and whether it's the slowest of those with work to come |
| `FORECAST station dry_in= pile= idle=` | The minutes until one of its operators has nothing to sew, if that's within the hour, its pile in an hour, and the minutes of that hour that its operators will have no bundle in hand, added together |
| `OUTPUT shirts=` | The shirts that will be finished in the next hour |
| `CUTTING planned= expected= shirts= next= late=` | How many bundles are on the plan, how many are expected and their shirts, the minutes until the earliest that isn't late is due, and the numbers that are late |
| `SUGGEST id operator= from= to= station=` | The move that's suggested now, if any, from one machine to another |
| `TAKEN id … at= by=` | The last ten that were taken |
| `WITHDRAWN id … at= why=` | The last ten that were withdrawn, because the `operator`, the `machine` or the line's `balance` changed |

A planned bundle is expected from an hour before it's due until ten minutes after, and then it's
late. Minutes are rounded down. NOTES.md says how speeds, the forecast and suggestions are worked
out.

## Limits
- An operator is timed by the sum of their spells on a bundle at a station. A bundle that two
  operators shared there isn't timed, since nobody knows who sewed how much.
- A bundle isn't timed if it was sewn faster than four times its station's standard, or slower than
  ten minutes a shirt, or if any one spell was over 12 hours. A wrong scan within these limits is
  still believed.
- Scrapped pieces count as unsewn. Someone who sews 20 and then scraps 10 is timed at half their
  speed.
- An overdue bundle is forecast as finishing now, however long it has been stuck. Its operator's
  timings at that station don't get old meanwhile, even if it was left in hand overnight.
- A planned bundle that's overdue is forecast as arriving now, and after ten minutes, as not coming
  at all. If the cutting room falls further behind than that, send `PLAN` again with new times.
- A late resend is a new report, since reports have no IDs.
- A machine isn't kept for an operator who is out, and the board may suggest it for someone else.
  `BACK` is `OK` whether or not it seats them, so look at `CREW`. A `TAKE` by someone who came back
  as spare is `ERR unseated`.
- A slow display is sent old boards. It should read all that has arrived and draw the last, or ask
  by `BOARD`.
- A `MOVE` to a different machine doesn't count as taking the suggestion, even at the same station.
- A mistyped `CUT` can only be written off. Its pieces then count as scrapped, and its number can't
  be used again.
- After a kill, a data file that was cut short, as by a bad copy, may open with reports missing.

## What's proved
`stet prove` proves these rules, and `stet prove --list-claims` gives their exact terms. A rule
about the whole line holds on a new server and after every change. A rule about one command is
proved of the function that carries it out. The proofs trust the store that holds the data, and
assume that an earlier build's data follows the rules already.

- Every piece that was cut is counted once, as waiting, being sewn, finished or scrapped. No bundle
  vanishes or changes its size, and one that has left the line stays as it was.
- The join refuses tickets from two bundles, and no bundle gets past it without its own sleeves.
- No machine has two operators, and whoever is at one is trained for it. Whatever is being sewn has
  an operator who is in and a machine that works, and neither has a second bundle.
- `BACK` seats someone who was out exactly when their own machine works, is free, and is one that
  they're trained for. It moves nobody else and no bundle.
- No bundle is both planned and cut. `PLAN` and `UNPLAN` change only the numbers that they name, and
  the forecast is given just the expected bundles from the plan.
- `DONE` times an operator only if all the bundle's recorded spells at that station were theirs, and
  by the sum of those. No new timing is faster than four times the standard.
- An operator's own speed is the median of their saved timings from within two hours, which are
  measured from the `TAKE` at a station where they have a bundle in hand.
- After every change, the suggested move uses a trained operator who is in, and a free machine that
  works. Given each operator's speed, it goes to the slowest station with work to come, and never
  just shifts the trouble. There's a suggestion if any move is sound, and a new one is the best.
- Only the open suggestion can be accepted, and one that was taken or withdrawn never reopens.
- A display can't change anything, and a terminal can only send its own commands. A command's `OK`
  waits until the store has said that the change is saved.

## What's only tested
`stet test --scripts` runs the tests, which include random shifts against plain models, simulated
crashes, and the built server at its limits. These rules rest on them.

- The forecast is right, and so are the piles' totals and all the text of the board.
- Requests are parsed correctly and reach the right function, and sign-in keeps strangers out.
- A valid command is accepted, a refused one gets the right `ERR` and changes nothing, and any
  command is safe to send again.
- `OUT` and `BROKEN` return a bundle whole to its pile, and end its spell at that moment.
- Each timing is filed under the right operator and station, and the last five are kept. The rates
  use an operator's own speed if there is one, and otherwise their colleagues' or the standard.
- A suggestion that time alone has outdated is withdrawn within 10 s, and is refused meanwhile.
- Displays are sent the latest board, and only show what has been saved.
- Whatever was confirmed survives a restart, a crash, a bad disk and an upgrade.
