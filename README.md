# Sewing Line Balance Board

This is a TCP server that helps the supervisors of one T-shirt line keep it balanced. Bundles of cut
cloth pass through seven stations, and each bundle's bodies and sleeves meet again at the join.

    bodies:   shoulder - neck \
                               join - side - hem - check
    sleeves:             cuff /

Operators report each bundle that they take and pass on. From those reports, and the cutting room's
plan if it's given one, the server projects the next hour, shows which station will run dry, and
suggests whom to move to the slowest one. Floor displays are sent this board as it changes.

## Running it
These commands build the server and start it, with its data in the folder `data`.

    stet build
    SUPERVISOR_TOKENS=sam:change-this-token tmp/main --listen 127.0.0.1:7000 --data data

`SUPERVISOR_TOKENS`, and the optional `TERMINAL_TOKENS` and `DISPLAY_TOKENS`, each hold
`name:token` pairs with commas between them. Make each token from 16 random bytes. Nothing is
encrypted, so keep the server on the plant's own network. A new build opens an earlier one's data,
but the earlier one may then refuse it, so back up the data folder before you upgrade.

## An example
Start the server as above, with no data yet, and paste this into another bash. It defines `send`,
which prints any reply but `OK`, and `hire`, which seats a new operator at a new machine.

    exec 3<> /dev/tcp/127.0.0.1/7000
    send() {
      for request; do
        echo "$request" >&3
        while read -r line <&3 && [[ $line != OK ]]; do
          echo "$line"
          [[ $line == ERR* ]] && break
        done
      done
    }
    hire() { send "MACHINE $2 $3" "OPERATOR $1 ${*:3}" "IN $1" "MOVE $1 $2"; }

Now staff the line, with two operators at the shoulder, of whom Bo can also sew the join. Then cut
15 bundles of 10 shirts, pass the first one on as far as the join, and add a free machine there.

    send 'LOGIN supervisor change-this-token'
    hire ann m1 shoulder; hire bo m2 shoulder join; hire cy m3 neck; hire di m4 cuff
    hire ed m5 join; hire flo m6 side; hire gus m7 hem; hire hal m8 check
    for number in {1..15}; do send "CUT $number 10"; done
    send 'TAKE ann 1' 'DONE ann 1' 'TAKE cy 1' 'DONE cy 1' 'TAKE di 1' 'DONE di 1'
    send 'MACHINE m9 join' BOARD

Look for these lines on the board.

    PILE join shirts=10 waiting=1 sewing=-
    STATION join operators=1 rate=70 slowest=yes
    FORECAST shoulder dry_in=23 pile=0 idle=73
    FORECAST join dry_in=8 pile=30 idle=0
    OUTPUT shirts=40
    SUGGEST 1 operator=bo from=m2 to=m9 station=join

Both halves of bundle 1 are waiting at the join. Those scans were too quick to count as sewing, so
everyone is taken to work at their station's standard speed. The join holds the line back, at 70
shirts an hour. It will wait briefly for its second bundle, but 30 shirts will be piled there in an
hour. Meanwhile the shoulder will run dry in 23 minutes, and its two operators will be idle for 73
minutes between them. So the board suggests moving Bo, and a supervisor who agrees accepts that.

    send 'ACCEPT 1' BOARD

The board now has these lines, and a `TAKEN 1` line in place of the suggestion.

    STATION join operators=2 rate=140 slowest=no
    STATION side operators=1 rate=80 slowest=yes
    OUTPUT shirts=50

Ten more shirts will be finished within the hour. The side is now the slowest, but it has no free
machine and nobody else is trained for it, so nothing more is suggested.

## The protocol
A request is one line of words. The reply is `ERR word`, or else any lines of data and then `OK`.
src/rejection.stet explains each word but `down`, which means that the server is full or couldn't
save. The first line has to be `LOGIN role token`. Each role may also do what those above it may.

| Role | Request | What it does |
|-|-|-|
| display | `BOARD` | Returns the board |
| | `WATCH` | Sends the board now, within about half a second of each change, and every 10 s. Send nothing after it |
| | `BUNDLE number`, `CREW` | Shows where a bundle's pieces are, or lists the operators and machines |
| terminal | `CUT number shirts` | Starts a bundle, with a body and two sleeves for each shirt, and takes its number off the plan |
| | `TAKE operator number` | Starts on a bundle from the pile at the operator's station |
| | `TAKE operator number number` | The same at the join, with the bodies' ticket and the sleeves' |
| | `DONE operator number` | Passes the bundle on |
| | `PUTBACK operator number` | Returns it to the pile |
| | `REWORK operator number station shirts` | Sends it to an earlier station, to have that many shirts' worth sewn again |
| | `SCRAP operator number part count OF had` | Scraps `bodies`, `sleeves` or `shirts`, as in `SCRAP ann 1 bodies 2 OF 20` |
| | `IN operator`, `OUT operator` | Clocks in as spare, or clocks out |
| | `BACK operator` | Clocks in at the machine that they clocked out from. They're spare if there's none, or it's broken or in use, or they're no longer trained for it |
| | `BROKEN machine`, `FIXED machine` | Takes a machine out of use, or puts it back |
| supervisor | `ACCEPT id` | Makes the suggested move |
| | `MOVE operator machine` | Makes any move to a free machine that the operator is trained for |
| | `WRITEOFF number` | Scraps all that's left of a bundle |
| | `PLAN first last shirts time seconds` | Plans the bundles from `first` to `last`. The first is due at `time`, and each of the rest that many seconds after the one before |
| | `UNPLAN first last` | Drops any planned bundles in that range |
| | `OPERATOR name station…` | Adds an operator, or replaces the stations that they're trained for |
| | `MACHINE name station` | Adds a machine |
| | `REMOVE OPERATOR name`, `REMOVE MACHINE name` | Removes an operator who is out, or a machine that isn't in use |

`OK` means that the change is on disk. After `ERR down` or no reply, it may or may not be, and it's
safe to send the same line again, until something else is reported for that operator, machine or
planned number. After that it counts as a new report, so a late `OUT` undoes the `IN` that followed
it. The server closes the connection after `ERR down`, a failed `LOGIN`, or a line that isn't a
request.

A name is 1 to 32 lower-case letters, digits and hyphens, and doesn't begin with a hyphen. A bundle
has a number from 1 to 999,999,999, and up to 1,000 shirts. The line holds 1,000 bundles at a time,
200 operators and 200 machines.

The plan holds another 1,000 bundles, and a `PLAN` that would go over is `ERR full`. One `PLAN`
names up to 1,000. Its `time` is in UTC, in just the form `2027-01-07T08:00:00Z`, and within 30 days
of now either way. Its `seconds` is from 0 to 3,600. It passes over numbers that were ever cut, and
is `ERR exists` if all were. Until a planned bundle is cut, `BUNDLE` answers with the one line
`PLANNED number shirts= due=`.

## The board
`-` stands for none. There's a `PILE`, a `STATION` and a `FORECAST` line for each station.

| Line | What it says |
|-|-|
| `BOARD at=` | When it was drawn, in UTC |
| `PIECES cut= waiting= sewing= finished= scrapped=` | Where every piece that was ever cut is |
| `PILE station shirts= waiting= sewing=` | The shirts' worth that's ready to sew, and the bundles that are waiting and being sewn |
| `UNMATCHED bodies= sleeves=` | The bundles that have only that half at the join |
| `STATION station operators= rate= slowest=` | Its shirts an hour, and whether it's the slowest of those with work to come |
| `FORECAST station dry_in= pile= idle=` | The minutes until one of its operators has nothing to sew, if that's within the hour, its pile in an hour, and the minutes of that hour that its operators will have no bundle in hand, added together |
| `OUTPUT shirts=` | The shirts that will be finished in the next hour |
| `CUTTING planned= expected= shirts= next= late=` | How many bundles are on the plan, how many are expected and their shirts, the minutes until the earliest that isn't late is due, and the numbers that are late |
| `SUGGEST id operator= from= to= station=` | The move that's suggested now, if any, from one machine to another |
| `TAKEN id … at= by=` | The last ten that were taken |
| `WITHDRAWN id … at= why=` | The last ten that were withdrawn, because the `operator`, the `machine` or the line's `balance` changed |

A planned bundle is expected from an hour before it's due until ten minutes after, and then it's
late. Minutes are rounded down. NOTES.md says how speeds, the forecast and suggestions are worked
out.

## Limits
- An operator is timed by the sum of their spells on a bundle at a station. A bundle that two
  operators shared there isn't timed, since nobody knows who sewed how much.
- A bundle isn't timed if it was sewn faster than four times its station's standard, or slower than
  ten minutes a shirt, or if any one spell was over 12 hours. A wrong scan within these limits is
  still believed.
- Scrapped pieces count as unsewn. Someone who sews 20 and then scraps 10 is timed at half their
  speed.
- An overdue bundle is forecast as finishing now, however long it has been stuck. Its operator's
  timings at that station don't get old meanwhile, even if it was left in hand overnight.
- A planned bundle that's overdue is forecast as arriving now, and after ten minutes, as not coming
  at all. If the cutting room falls further behind than that, send `PLAN` again with new times.
- A late resend is a new report, since reports have no IDs.
- A machine isn't kept for an operator who is out, and the board may suggest it for someone else.
  `BACK` is `OK` whether or not it seats them, so look at `CREW`. A `TAKE` by someone who came back
  as spare is `ERR unseated`.
- A slow display is sent old boards. It should read all that has arrived and draw the last, or ask
  by `BOARD`.
- A `MOVE` to a different machine doesn't count as taking the suggestion, even at the same station.
- A mistyped `CUT` can only be written off. Its pieces then count as scrapped, and its number can't
  be used again.
- After a kill, a data file that was cut short, as by a bad copy, may open with reports missing.

## What's proved
The proofs start from a request that has been parsed and a client that has signed in, and stop at
the values that the board's text is made from. They take the store's word for its tables and its
disk. A rule about the whole line is proved for a new server and for every change after that,
including a command that's added later. Data from an earlier build is taken to follow it already.
What's said of one command is proved of the function that carries it out. That the command reaches
that function, with the right arguments, is only tested.

Pieces
- The whole line's waiting, sewing, finished and scrapped pieces add up to those that were cut, and
  so do each bundle's. Each of the line's four figures is the sum of its bundles' own.
- A piece is being sewn exactly when it's in an operator's hand, and is finished once it has been
  passed on from the check.
- `TAKE`, `PUTBACK` and `REWORK` scrap nothing, and `DONE` only scraps what's left over at the join.
  `SCRAP` scraps just what it names, unless too little is left for a shirt.
- `OUT` and `BROKEN` take a bundle out of its operator's hands. That they do so as `PUTBACK` would,
  returning it whole to its pile and ending the spell at that moment, is only tested.
- No bundle vanishes or changes its size, and one that has left the line stays as it was. `CUT` is
  accepted exactly when its number is new and the line has room.
- The join refuses tickets from two bundles, and starts only when both halves of the one bundle are
  waiting there. No bundle passes it unjoined, and a joined one has two of its own sleeves for each
  body.
- Passing a bundle on or sending it back skips no station that it had yet to reach.
- A bundle's work for a station is the shirts that are left after scrap, or as many of those as were
  sent back. Adding that up for the piles and the forecast is only tested.

The cutting plan
- No bundle is ever both planned and cut. So a planned one isn't counted in `PIECES` or the piles,
  nobody has it in hand, and a floor report can't find it.
- `PLAN` is accepted exactly when its range and time are within the limits, some number in it was
  never cut, and the plan is left with at most 1,000. It gives each such number its size and its own
  time, and changes no other. Which `ERR` a refusal gets, and that it's then undone, are only
  tested.
- `UNPLAN` is accepted unless its range is backward, and drops just the planned bundles in it. An
  accepted `CUT` takes just its own number off the plan. No other command changes the plan.
- A bundle is expected exactly from an hour before it's due until ten minutes after, and is late
  exactly after that.
- The forecast is handed the expected bundles, and no others from the plan. What it does with them,
  its idle times and the `CUTTING` line are only tested.

People and machines
- No machine has two operators, and whoever is at one is trained for it and it isn't broken.
- Whatever is being sewn has an operator who is in, and a working machine of that station with
  nobody else at it. No operator or machine has two bundles.
- `OUT` records the machine that the operator was at as their own, or none if they were spare. A new
  operator has none. Nothing else changes it but removing that machine or that operator, which
  forgets it. That it survives a restart, and that older data has none, are only tested.
- `BACK` is accepted for every operator on the crew. Someone who was out is put at their own machine
  exactly when it works, they're trained for it, and it has nobody at it and no bundle on it.
  Otherwise they're spare. It changes no other operator, no machine and no bundle.
- A second `OUT` or `BACK` in a row changes no operator, machine or bundle. That it leaves the
  suggestion alone is only tested.

Speeds
- A spell runs from a `TAKE` until the bundle leaves that operator's hands. A bundle starts with no
  spells at each station, and its bodies and sleeves have their own. `PUTBACK` and `REWORK` add the
  spell that has just ended, unless it was spent sewing rework. `TAKE` and `SCRAP` leave the earlier
  ones alone. That other commands do, and that spells survive a restart or an upgrade, are only
  tested.
- Removing an operator leaves no spells under that name. That it spares everyone else's is only
  tested.
- `DONE` times a bundle exactly when it isn't rework, one operator had all its spells at that
  station, and none was over 12 hours or ended before it began, as when the clock is set back. The
  time is their sum.
- A timing counts the shirts that are left after scrap, dates from the `DONE`, and is kept exactly
  when it's no faster than four times the station's standard, and no slower than ten minutes a
  shirt. No change adds a speed of over four times the standard to the saved timings.
- An operator's own speed at a station is the median of their saved timings there from within two
  hours. That's two hours of the `TAKE` while they have a bundle in hand there, and of now
  otherwise. A station's rate is the sum of its operators' speeds. The steps between these are only
  tested: filing a timing under the right operator and station, keeping the last five, that other
  commands leave them alone, using an operator's own speed when they have one, and choosing one when
  they don't. The proofs about suggestions take each operator's speed as given.

Suggestions
- After every change, the open suggestion is sound. That means that it names an operator who is in
  and trained, and a working machine that has nobody at it and no bundle on it. Its station is the
  slowest of those with work to come. If the operator's own station has work to come, it stays over
  10% faster than the slowest was.
- A station has work to come exactly when some bundle on the line has yet to be started at it, or
  any planned bundle is expected. The rest of the plan makes no difference to that.
- After every change, there's a suggestion if any move at all is sound. When one is made, no sound
  move is better, by the measure in NOTES.md. If its operator has a bundle in hand, so has the
  operator of every sound move that's as good.
- The suggestion is reviewed with each command, and a review withdraws it exactly when it's no
  longer sound. One that has been taken or withdrawn is never open again.
- Only the open suggestion can be accepted, while its operator is in and trained and its machine is
  free and works. Accepting it makes that move.
- Time alone can make a suggestion unsound, as timings get old or planned bundles come due. That a
  review every 10 s then withdraws it, and that `ACCEPT` refuses it meanwhile, are only tested.

Clients
- A display can't change anything, and a terminal can only send the commands that are listed for it
  above. Nothing but commands and timed reviews changes the data.
- A command's `OK` waits until the store has said that it's saved. That a refusal or a failed save
  is answered with `ERR`, and never `OK`, is only tested.

As a second defense, these are also checked on every change, and nothing is saved if one fails: the
whole line's pieces add up, a bundle that has left the line stays as it was, no operator or machine
has two bundles, and the open suggestion uses a trained operator and a free machine.

The rest is only tested. That includes:
- the forecast, the board's text, parsing and sign-in
- that a valid command is accepted, apart from `CUT`, `PLAN`, `UNPLAN` and `BACK`
- that a command is safe to send again, apart from `OUT` and `BACK`
- that a display is sent the latest board, and only shows what's saved
- that confirmed reports and plans survive crashes and a bad disk
