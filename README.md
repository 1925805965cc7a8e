# Budget totals that spread

This is a TCP server where finance staff edit one year's budget at any level. A changed total spreads over its details in proportion to their sizes, and held details stay put. A pinned total keeps its amount while money moves within it. Each person can watch a summary table, and is sent its changed cells along with whose edit changed them.

## Running it
Build the server, and start it on a new data folder:

    stet build
    TOKENS=ann:ann-demo-token-0001,bo:bo-demo-token-00002 tmp/main --listen 127.0.0.1:7000 --data data

TOKENS has a name and a token for each person. Make real tokens from 16 random bytes. The connection isn't encrypted, so put a TLS tunnel in front of it if it leaves the machine.

In another terminal, connect with a tool such as `nc 127.0.0.1 7000`, and type what follows each `>`. This raises the UK's travel for March, holds it, and then cuts the region's year:

    > LOGIN ann-demo-token-0001
    OK ann
    > ADD emea/de travel
    OK 1
    > ADD emea/uk travel
    OK 2
    > SET emea * year 2400
    OK 3
    > WATCH emea * year department
    TABLE 3 3
    CELL emea * year 2400.00 free
    CELL emea/de * year 1200.00 free
    CELL emea/uk * year 1200.00 free
    > SET emea/uk travel mar 700
    OK 4
    CHANGED 4 ann 2
    CELL emea * year 3000.00 free
    CELL emea/uk * year 1800.00 free
    > HOLD emea/uk travel mar
    OK 5
    CHANGED 5 ann 2
    CELL emea * year 3000.00 partly_held
    CELL emea/uk * year 1800.00 partly_held
    > SET emea * year 1850
    OK 6
    CHANGED 6 ann 3
    CELL emea * year 1850.00 partly_held
    CELL emea/de * year 600.00 free
    CELL emea/uk * year 1250.00 partly_held
    > SET emea * year 500
    ERR below_held

**To back up or restore,** stop the server and copy the whole data folder. Restoring under a running server can damage the data, and a copy that's cut short can open at an earlier revision. Data from before there were pins still opens, but a server that old refuses data that has them.

## The protocol
A request is one line of words. A last request with no newline isn't run, and gets no reply. After sign-in, a request that has only spaces, tabs and carriage returns is ignored.

A *line* of the budget is one department's plan for one expense, and has a *detail* for each month. There can be 50,000 lines. A department or an expense that has lines can't also be a group. A *figure* is three words, and stands for all of the details that they cover:
- a department, such as `emea/sales/uk`, a group of them, such as `emea`, or `*` for all
- an expense, which is written the same way, as in `travel/air`, `travel` or `*`
- a period, which is `year`, `q1` to `q4`, or `jan` to `dec`

| Request | What it does |
|-|-|
| `LOGIN token` | Signs in. It has to come first. |
| `ADD department expense` | Adds a line, whose details are zero. |
| `REMOVE department expense` | Removes a line whose details are all zero and free. |
| `MOVE old new` | Renames a department, or moves it to another group, with all of its lines. |
| `SET figure amount` | Spreads the amount, such as `1200` or `1200.50`, over the figure's details. |
| `HOLD figure`, `RELEASE figure` | Holds or releases each of the figure's details. |
| `PIN figure [amount]` | Pins the figure's total. With an amount, it first sets the figure as SET would, ignoring its own pin. |
| `UNPIN figure` | Removes the pin that has those same three words. |
| `PINS` | Lists the pins. |
| `TABLE figure [axis [axis]]` | Lists the figure and its parts. An axis is `department` or `expense`, which go one level down, or `quarter` or `month`. |
| `WATCH figure [axis [axis]]` | Lists the same table and then sends its changes, in place of any earlier watch. |
| `UNWATCH` | Ends the watch. |

Edits happen one after another, and each that changes something takes the next *revision* number. A refused one changes nothing.

| Message | What it means |
|-|-|
| `OK revision` | The edit is on disk. It ends with `unchanged` if there was nothing to change. |
| `ERR reason` | The request failed. src/rejection.stet explains each reason. After `maybe_saved` or no reply, the edit may have happened. |
| `TABLE revision n` | The table's n cells follow. |
| `CHANGED revision editor n` | That person's edit changed the n cells that follow. It can come between any two replies, but never inside one. |
| `RESET revision n` | The watcher fell too far behind to be told of each edit. The n cells that follow replace its table. |
| `CELL figure amount holding [pinned]` | One cell. Its details are `free`, `partly_held` or `held`. It ends with `pinned` if its three words are a pin's. |
| `GONE figure` | A cell's last line was removed, or moved away. |
| `PINS revision n` | The n pins follow, each as `PIN figure amount`, in byte order. |
| `BYE reason` | The server is closing the connection: `busy`, `shutdown`, `idle` or `too_long`. |

A failed sign-in gets `ERR login_first`, `ERR denied` or `ERR busy`. The server closes the connection after those, and after `ERR unknown`.

### Holds and pins
A hold stops details from changing, though a held group's total still changes if a department moves in or out. A SET to a new amount gets `ERR held` if all of its details are held, and otherwise `ERR below_held` if the held ones alone come to more than its target.

A pin lets details change, and keeps their total. If `emea * year` is pinned with 24 details of 100.00, then setting one to 560.00 takes each of the others to 80.00.

A figure is *inside* another if each of its three words is the same as the other's or under it, as `mar` is under `q1`. Two figures are *apart* if in department, expense or period they differ and neither is under the other. Both go by names, whatever lines there are. A SET has two steps, which are one edit:
1. It spreads over its figure, and passes over the details of every pin that the figure isn't inside, as if they were held.
2. If the figure is inside any pins, the innermost is spread back to its amount, passing over those same details and the figure's own. Nothing outside that pin moves.

If either step can't meet its target, the answer is `ERR pinned`, even if that's because the pin's other details are held. `held` and `below_held` count only real holds on the figure's own details, and come first. `too_large` comes last, and is judged on the final result.

PIN and UNPIN get `missing` if no line matches. Any two pins have to be apart, or one inside the other, or the new one gets `overlaps`. After 1,000, it gets `full`. A line that's added under a pin counts toward it, and removing a pin's last line gets `in_use`. HOLD and RELEASE don't affect pins.

### Moving a department
`MOVE old new` makes each line of `old` a line of `new`, with its amounts and holds, in one edit. The department then counts toward the groups of its new name, and the old name is free to use again. These are checked in order:

| Answer | When |
|-|-|
| `ERR args` | There aren't two arguments. |
| `ERR bad` | A name is malformed, or is `*`. |
| `ERR missing` | No line has exactly the department `old`. So a group can't be moved in one request. |
| `OK revision unchanged` | `new` is the same as `old`. |
| `ERR exists` | `new` has lines. Departments aren't merged. |
| `ERR nested` | `new` is above or below a department that has lines, other than `old`. So `us/ny` can become `us/ny/sales`. |
| `ERR pinned` | A pinned total would change, because a detail that isn't zero would enter or leave it. |
| `ERR in_use` | A pin would be left with no line. |

**Pins stay with their names,** and don't follow a department. With `emea * year` pinned, `emea/fr` can become `emea/france`, but can't take its money to `us`. With `emea/fr * year` pinned, it can't be renamed either. UNPIN first, and PIN again afterward.

## Rounding
A total's *exact share* of a SET is its held details, plus the unrounded shares of its free ones. Counted over the figure's expenses and period, **each group of departments, department, line and detail is less than a cent from its exact share.** With pins, that's true of each step separately, and what a step passes over counts as held.

**Other totals have no such guarantee.** Over the whole figure, each month and each expense is usually within a few cents of its share, and a quarter or a group of expenses adds up its members' errors. But in a budget with a repeating pattern, the same one can get the odd cent in each of its lines. Nothing evens out a smaller part either, such as one region's March.
- Give 1,000 departments `rent` and `travel`, spread 1000010 over them, and then halve it. Each expense's share is 250002.50, but rent gets 250005.00, which is 2.50 out.
- One expense's month can be further out. With 5,000 departments that have ten expenses each, `SET * * year 6003000` over zeros gives 50050.00 where the share is 50025.00.

NOTES.md has the rule for who gets an odd cent.

## Memory
The server's limit is `STET_MEMORY`, or else the container's or the machine's. **Give it 512 MB, or 1 GB if one department has more than 25,000 lines,** because a MOVE briefly takes about 7 KB for each. It accepts two connections for each MB.

**Tables share a room,** which is a fifth of the limit. A table takes 900 bytes for each pair of a department and an expense that it shows, and 60 for each cell. One of up to 128 KB is *small*, and needs no room.

| | Size | Pairs, with one period | Pairs, by month |
|-|-|-|-|
| A small table | 128 KB | 136 | 78 |
| The room in 512 MB | 102 MB | 111,848 | 63,913 |
| The room in 1 GB | 204 MB | 223,696 | 127,826 |

A TABLE or WATCH that doesn't fit gets `ERR busy`. A watcher keeps its room until its table grows, and if that no longer fits, it gets `BYE busy` in place of the CHANGED. When the room is full, changing to a smaller watched table can take an UNWATCH first.

**Small tables, or a watcher that's far behind, can leave too little memory for a very large edit,** since both are outside the room. With the longest names, each of the largest small tables takes about 80 KB, and a watcher that's 200,000 changed lines behind takes about 160 MB. 512 MB has space for either beside a full room, if the budget has up to 40,000 lines and no department has more than 10,000. For a larger budget, or both at once, allow 1 GB. That holds a MOVE of 50,000 lines beside a full room and 900 such tables, but not 2,000.

If memory does run out, the client whose work it stopped gets `BYE busy`, unless it's partway through a message. That's usually the editor, who should then check whether the edit was made.

## What's proved
`stet prove` proves these of **every edit**:
- An edit is refused exactly when one of the reasons from `exists` to `pinned` in src/rejection.stet applies. It gets that reason, and changes nothing.
- A held detail keeps its amount, and stays held until it's released.
- A pinned total keeps its amount under every request but a PIN or UNPIN of that very figure.
- After a SET, or a PIN with an amount, the figure adds up to its target exactly. Only free details change, and only those that the two steps allow.
- Each step meets the guarantee on rounding. A cut never raises a detail, a raise never cuts one, and a SET to the current total changes nothing.
- A MOVE keeps each line, amount and hold, and touches no other department. The other edits change just what the protocol says that they do.
- An edit takes the next revision exactly when it changes a line or a pin.
- A budget that began empty stays within its limits, keeps the rules on how names and pins nest, and has a line under each pin. The proofs about pinned totals and departments' shares rely on that, and it isn't checked again when saved data is loaded.

It proves these of **tables and connections**:
- A table has just the cells that it should. Each is the sum of its details, and is rightly marked as held or pinned. That's still so after each edit that a watcher follows, and after a RESET.
- TABLE and RESET list just those cells. CHANGED lists just the cells that one edit changed, and names its editor.
- Nothing is shown or edited before a sign-in, and an edit goes under the name that signed in.
- Each message that's worked out for a watcher is handed to its connection, whole and in order, unless the connection ends first.
- No more room is granted than there is, and room is refused only if it wouldn't fit. A table stays within the size that it was allowed, but that size is an estimate, so nothing is proved about real memory.

The proofs don't rule out a panic or running out of memory, and they assume that the store's tables work as documented. Before each edit is saved, the server also checks that the budget's total moved with its details, and that each held detail kept its amount.

## What's only tested
`stet test --thorough --scripts` tests the rest:
- A plain model and examples check how requests are parsed and answered, the months of each period, who gets an odd cent, the reply to PINS, and that a message lists its cells once each and in order.
- Drawn budgets check how near each month and expense is to its share, and that a table is given up only when it's too large.
- Scenes run the server on a simulated network and disk. They check sign-in, timeouts, blank lines, races, stalled watchers, disk faults and crashes, and that watchers are woken and see only what's saved.
- Scripts run the built server. They check the largest sizes, backups, the memory that's asked for above, and that tables take and give back the right room.

Nothing checks `ERR busy` at sign-in, or that no BYE is sent partway through a message. A crowd of small tables and a watcher that's far behind were tried together only by hand.

slow/mixes.stet tries more mixes of budgets and watchers, and takes about 20 minutes. This runs it:

    stet build && stet build slow/mixes.stet -o tmp/mixes
    (cd tmp && PROGRAM=$PWD/main PORT=7100 ./mixes)

## The code
- **main**, **sign_in** and **talk** start the server and handle connections. **protocol** parses requests, and **long_replies** sends the replies that come in pieces.
- **commands** works out an edit's changes, with **moving** for a MOVE and **setting** for a SET. **coverage** and **ranks** find the details that pins cover, **passing** passes over them, and **spreading** and **rounding** share a total out.
- **state** stores the budget, **searching** finds its lines by name, and **history** remembers the latest edits for watchers.
- **summaries** adds up a table and follows it from one edit to the next, and **messages** writes its cells out. **watches** ties a table to its share of the **room**, and to one of the **bookmarks** that say which edits are still needed.
- **names**, **periods**, **lines**, **pins** and **views** have the budget's terms. **figures** has those that only claims use, and src/proofs/ has the lemmas.

A module's tests are beside it, and the scenes are in src/scenes/, by subject. Each script in test/ is named for the rule that it tests, and states it at the top. So a new test of memory belongs in **memory_keeps_edits**, **memory_keeps_watchers** or **memory_shares_room**, and a new kind of load in **memory_mixes**. The scripts share a **driver** and some **budgets**.
