# Budget totals that spread

A TCP server where finance staff edit one year's budget at any level. A changed total spreads over its details in proportion to their sizes, and held details stay put. A pinned total keeps its amount while money moves within it. Each caller can watch a summary table of their own, and is sent its changed cells along with whose edit moved them.

## Running it
    stet build
    TOKENS=ann:ann-demo-token-0001,bo:bo-demo-token-00002 tmp/main --listen 127.0.0.1:7000 --data data

TOKENS has a name and a token for each person. Make real tokens from 16 random bytes. The connection isn't encrypted, so put a TLS tunnel in front of it if it leaves the machine.

Give the server at least 512 MB, and 1 GB if any one department has more than 25,000 lines (see Memory, below).

Connect with a tool such as `nc 127.0.0.1 7000`, and type the lines that are marked `>`:

    > LOGIN ann-demo-token-0001
    OK ann
    > ADD emea/de travel
    OK 1
    > ADD emea/uk travel
    OK 2
    > SET emea * year 2400
    OK 3
    > WATCH emea * year department
    TABLE 3 3
    CELL emea * year 2400.00 free
    CELL emea/de * year 1200.00 free
    CELL emea/uk * year 1200.00 free
    > SET emea/uk travel mar 700
    OK 4
    CHANGED 4 ann 2
    CELL emea * year 3000.00 free
    CELL emea/uk * year 1800.00 free
    > HOLD emea/uk travel mar
    OK 5
    CHANGED 5 ann 2
    CELL emea * year 3000.00 partly_held
    CELL emea/uk * year 1800.00 partly_held
    > SET emea * year 1850
    OK 6
    CHANGED 6 ann 3
    CELL emea * year 1850.00 partly_held
    CELL emea/de * year 600.00 free
    CELL emea/uk * year 1250.00 partly_held
    > SET emea * year 500
    ERR below_held

## The protocol
A request is one line of words. After sign-in, one that has nothing but spaces, tabs and carriage returns is passed over, with no reply. A *line* of the budget is one department's plan for one expense, and has a *detail* for each month. A *figure* is three words, and stands for all of the details that they cover:
- a department, such as `emea/sales/uk`, a group of them, such as `emea`, or `*` for all
- an expense, which is written the same way, as in `travel/air`, `travel` or `*`
- a period, which is `year`, `q1` to `q4`, or `jan` to `dec`

| Request | What it does |
|-|-|
| `LOGIN token` | Signs in. It has to come first. |
| `ADD department expense` | Adds a line, whose details are zero. |
| `REMOVE department expense` | Removes a line whose details are all zero and free. |
| `MOVE old new` | Renames a department, or moves it to another group, with all of its lines. |
| `SET figure amount` | Spreads the amount, such as `1200` or `1200.50`, over the figure's details. |
| `HOLD figure`, `RELEASE figure` | Holds or releases each of the figure's details. |
| `PIN figure [amount]` | Pins the figure's total. With an amount, it first sets the figure as SET would, ignoring its own pin. |
| `UNPIN figure` | Removes the pin that has those same three words. |
| `PINS` | Lists the pins. |
| `TABLE figure [axis [axis]]` | Lists the figure and its parts. An axis is `department` or `expense`, which go one level down, or `quarter` or `month`. |
| `WATCH figure [axis [axis]]` | Lists the same table and then sends its changes, in place of any earlier watch. |
| `UNWATCH` | Ends the watch. |

Edits happen one after another, and each that changes something takes the next *revision* number. A refused one changes nothing.

| Message | What it means |
|-|-|
| `OK revision` | The edit is on disk. It ends with `unchanged` if there was nothing to change. |
| `ERR reason` | The request failed. src/rejection.stet explains each reason. After `maybe_saved` or no reply, the edit may have happened. |
| `TABLE revision n` | The table's n cells follow. |
| `CHANGED revision editor n` | That person's edit changed the n cells that follow. It can come between any two replies, but never inside one. |
| `RESET revision n` | The watcher fell too far behind to be told of each edit. The n cells that follow replace its table. |
| `CELL figure amount holding [pinned]` | One cell. Its details are `free`, `partly_held` or `held`. It ends with `pinned` if its three words are a pin's. |
| `GONE figure` | A cell's last line was removed, or moved away. |
| `PINS revision n` | The n pins follow, each as `PIN figure amount`, in byte order. |
| `BYE reason` | The server is closing the connection: `busy`, `shutdown`, `idle` or `too_long`. |

A failed sign-in gets `ERR login_first`, `ERR denied` or `ERR busy`. The server closes the connection after those, and after `ERR unknown`.

## Pins
A hold stops details from moving. A pin lets them move, and keeps their total. On a new budget:

    > ADD emea/de travel
    OK 1
    > ADD emea/uk travel
    OK 2
    > PIN emea * year 2400
    OK 3
    > SET emea/uk travel mar 560
    OK 4
    > TABLE emea * year department
    TABLE 4 3
    CELL emea * year 2400.00 free pinned
    CELL emea/de * year 960.00 free
    CELL emea/uk * year 1440.00 free
    > SET emea * year 2000
    ERR pinned
    > PIN emea * year 2000
    OK 5
    > PINS
    PINS 5 1
    PIN emea * year 2000.00
    > UNPIN emea * year
    OK 6

March went from 100.00 to 560.00, so the region's other 23 details each went from 100.00 to 80.00.

A figure is *inside* another if each of its three words is the same as the other's or under it, as `mar` is under `q1`. Two figures are *apart* if in department, expense or period they differ and neither is under the other. Both go by names, whatever lines there are. A SET has two steps, which are one edit:
1. It spreads over its figure, and passes over the details of every pin that the figure isn't inside, as if they were held.
2. If the figure is inside any pins, the innermost is spread back to its amount, passing over those same details and the figure's own. Nothing outside that pin moves.

If either step can't meet its target, the answer is `ERR pinned`. `held` and `below_held` count only real holds, and come first. `too_large` comes last, and is judged on the final result.

PIN and UNPIN get `missing` if no line matches. Any two pins have to be apart, or one inside the other, or the new one gets `overlaps`. After 1,000, it gets `full`. A line that's added under a pin counts toward it, and removing a pin's last line gets `in_use`. HOLD and RELEASE don't affect pins.

Data from before there were pins opens as it is. Back it up first if you may go back, since the older server refuses data that has the table of pins.

## Moving a department
`MOVE old new` makes each line of the department `old` a line of `new`, in one edit. Each detail keeps its amount, and a held one is still held. The department then counts toward the groups of its new name, and the old name is free to use again. On a new budget:

    > ADD emea/de travel
    OK 1
    > ADD emea/uk travel
    OK 2
    > SET emea * year 2400
    OK 3
    > WATCH emea * year department
    TABLE 3 3
    CELL emea * year 2400.00 free
    CELL emea/de * year 1200.00 free
    CELL emea/uk * year 1200.00 free
    > MOVE emea/uk us/uk
    OK 4
    CHANGED 4 ann 2
    CELL emea * year 1200.00 free
    GONE emea/uk * year

These are checked in order:

| Answer | When |
|-|-|
| `ERR args` | There aren't two arguments. |
| `ERR bad` | A name is malformed, or is `*`. |
| `ERR missing` | No line has exactly the department `old`. So a group can't be moved in one request. |
| `OK revision unchanged` | `new` is the same as `old`. |
| `ERR exists` | `new` has lines. Departments aren't merged. |
| `ERR nested` | `new` is above or below a department that has lines, other than `old`. So `us/ny` can become `us/ny/sales`. |
| `ERR pinned` | A pinned total would change, because a detail that isn't zero would enter or leave it. |
| `ERR in_use` | A pin would be left with no line. |

**Pins stay with their names,** and don't follow a department. With `emea * year` pinned, `emea/fr` can become `emea/france`, but can't take its money to `us`. With `emea/fr * year` pinned, it can't be renamed either. UNPIN first, and PIN again afterward.

## Rounding
A total's *exact share* of a SET is its held details, plus the unrounded shares of its free ones. With pins, this section is about each step separately, and what a step passes over counts as held. Counted over the figure's expenses and period, these are **guaranteed** to be less than a cent from their exact shares, so a share that's a whole number of cents is met exactly:
- each department, and each group of departments at every level
- each line, and each detail

**Other totals aren't guaranteed,** such as a month's, a quarter's or an expense's. Each odd cent goes to the expense and month that rounding has cost the most so far, out of those that can take it. So over the whole figure, each month and each expense is usually within a few cents of its share. A quarter or a group of expenses adds up its members' errors. Two kinds of total can be further out:
- One that covers only part of the figure, such as one region's March, since nothing evens those out.
- An expense or a month in a budget with a repeating pattern. The same one can then get the odd cent each time, which is up to a cent for each of its lines. The pattern may be in which departments have the expense, or just in the odd cents that an earlier spread left.

For example, give 1,000 departments `rent` and `travel`, spread 1000010 over them, and then halve it. Each expense's share is 250002.50, but rent gets 250005.00 and travel gets 250000.00.

NOTES.md has the rule for who gets an odd cent.

## Memory
The server's limit is `STET_MEMORY`, or else the container's or the machine's. 512 MB is enough for 50,000 lines, however many edits there have been. **A budget needs 1 GB if one department has more than 25,000 lines,** because a MOVE briefly takes about 7 KB for each.

**Tables share a room,** which is a fifth of the limit. A table takes 900 bytes for each pair of a department and an expense that it shows, and 60 for each cell. One of up to 128 KB is *small*, and needs no room.

| | Size | Pairs, with one period | Pairs, by month |
|-|-|-|-|
| A small table | 128 KB | 136 | 78 |
| The room in 512 MB | 102 MB | 111,848 | 63,913 |
| The room in 1 GB | 204 MB | 223,696 | 127,826 |

A TABLE or WATCH that doesn't fit gets `ERR busy`. A watcher keeps its room until its table grows, and if that no longer fits, it gets `BYE busy` in place of the CHANGED.

**One limit remains.** Two things take memory outside the room, since neither may be refused. With the longest names:
- A watcher that's far behind keeps the edits that it has yet to hear of, which come to about 160 MB at 200,000 changed lines.
- Each of the largest small tables takes about 80 KB, and there can be two connections for each MB of the limit.

512 MB has space for either of those beside a full room, if the budget has up to 40,000 lines and no department has more than 10,000. For a larger budget, or both at once, allow 1 GB. Even that is too little for a MOVE of 50,000 lines beside a full room and 2,000 such tables, though it's enough with 900.

If memory does run out, the client whose work it stopped gets `BYE busy`, unless it's partway through a message. That's usually whoever is making a very large edit, who should then check whether it was made.

## What's proved
**Edits.** These are the claims on `run` in src/commands.stet, which is the only way to edit the budget.
- An edit is refused exactly when one of the reasons from `exists` to `pinned` in src/rejection.stet applies, and gets that reason. A refused edit changes nothing.
- A held detail keeps its amount under every command, and stays held until a RELEASE covers it. A MOVE takes it along with its line. That's about details, and not a held group's total, which changes if a department moves in or out.
- A pinned total keeps its amount to the cent under every command but a PIN or UNPIN of that very figure. PIN pins its figure's new total, UNPIN removes that pin, and nothing else changes a pin.
- SET, and PIN with an amount, change only the free amounts of their own figure or of the innermost pin around it, and none that they pass over. The figure then adds up to the target exactly.
- In each of the two steps, each group of departments, department, line and detail is less than a cent from its exact share, even in a spread over zeros.
- In each step, a cut never raises a detail, and a raise never cuts one. A SET to the current total changes nothing.
- HOLD and RELEASE mark just their figure's details, and change no amount. ADD and REMOVE touch one line, which is blank. UNPIN, and PIN with no amount, touch none.
- MOVE gives the new name just the lines that the old one had, with the same expenses, amounts and holds, and touches no others. The old name is left with none, and the budget has as many lines and as much money as before.
- An edit takes the next revision if it changes a line or a pin. If it's accepted and changes neither, its reply ends with `unchanged`.
- A budget that began empty never passes its limits on lines, pins or money. Each pin has a line, and its amount is what its details add up to.
- In such a budget, any two pins are apart or one is inside the other, and no department or expense that has lines is also a group. The claims on pinned totals, and on the shares of departments and groups, rely on that. It isn't checked again when saved data is loaded.

**Tables and watchers.** These are in src/summaries.stet, src/messages.stet and src/proofs/watching.stet.
- A table has a cell for each figure that it shows and that has details, and no others. Each cell is the sum of its details, and says rightly whether none, some or all are held, and whether it's pinned.
- That's still so after each edit that a watcher follows, however far behind it is, and after a RESET.
- TABLE and RESET list just those cells. CHANGED lists just the cells that the edit changed, with their new amounts and that edit's editor, and there's no message if none changed.

**Connections.** No table is made, no pins are listed and no edit is run before a sign-in, and an edit goes under the name that goes with that sign-in's token. Each message that's worked out for a watcher is handed to its connection, whole and in order, unless the connection ends first.

**Room for tables.** Tables are never granted more than their part of the memory, and room is refused only if it wouldn't fit. A table that's made, or has followed an edit, is within the size that it was allowed. It's only tested that a table is given up just when it's too large, and that it takes and gives back the right room. Those sizes are estimates, so nothing is proved about the memory that the server really uses.

**Where the proofs stop.** They cover calls that return, so they don't rule out a panic or running out of memory. They don't cover parsing a request, handing it to the right code or sending its reply, and they take the months of each period from src/periods.stet. They assume that the store's tables work as documented, and say nothing of the disk or the network.

**Checked at every edit** too, before anything is saved: the whole budget's total moved by as much as its details did, and each held detail kept its amount, either where it was or in a line that moved to another department.

**Only tested:** the rest.
- A plain model is compared with each reply, table and message. That covers parsing, the months of each period, who gets an odd cent, the reply to PINS, and that a message lists its cells once each and in order.
- Drawn budgets compare each month and expense with its exact share, where all departments have the same ones.
- Examples cover the timeouts, a request's size, and how far behind a watcher may fall before a RESET.
- Drawn requests show that blank lines change no answer.
- Simulations cover sign-in, edits that race, that watchers are woken and see only what's saved, that an edit is kept until they've all heard of it, stalled watchers, a full disk, a failed sync and crashes.
- test/limits.stet runs the built server on 600,000 details with 100 watchers. Spreading over all of them takes 0.3 to 0.5 s, and the run needs about 300 MB. It then makes 1,000 pins, and both steps over the whole budget take about as long. By hand, with names 62 levels deep and every pin over every line, they took 0.6 s.
- It also moves a department that has all 50,000 lines, with the longest names, and then kills the server. By hand, such a move took 1.5 to 3 s, during which other requests wait, and a run of them needed about 550 MB. Moving 1,000 lines in a full budget with 1,000 pins took under 0.2 s.
- The scripts test/memory_*.stet run it in little memory, among slow readers and crowds that want more large tables than fit. In those runs, every edit is still confirmed, and each client is served in full or told `busy`.
- They also make the largest edits beside large watched tables, in 512 MB and 1 GB. test/memory_mixes.stet and slow/mixes.stet fill the room and race such edits, for budgets of each shape, in the memory that's asked for above. A watcher that's far behind and a crowd of small tables were tried together only by hand.

**Neither proved nor tested:** `ERR busy` at sign-in, `BYE busy` when there are too many connections, and that none is sent if memory runs out partway through a message.

## The code
- **main**, **sign_in** and **talk** start the server and handle connections. **protocol** parses requests.
- **commands** works out an edit's changes, with **moving** for a MOVE and **setting** for the two steps of a SET. Each step uses **passing** and **ranks** to find the details that it passes over, and then **spreading** and **rounding**. **state** saves the changes, and remembers the latest for watchers.
- **summaries** adds up a table, and follows it from one edit to the next. **messages** writes its cells out, and **room** limits the memory that tables take. **bookmarks** knows which edits the watchers still need.
- **names**, **periods**, **lines**, **pins** and **views** have the budget's terms.
- **figures** says what a figure stands for, in terms that only claims use. src/proofs/ has the lemmas.
- test/ has the scripts that run the built server, and slow/ has one that's too slow for the gate.

To run slow/mixes.stet:

    stet build && stet build slow/mixes.stet -o tmp/mixes
    (cd tmp && PROGRAM=$PWD/main PORT=7100 ./mixes)
