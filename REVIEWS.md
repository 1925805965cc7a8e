# Reviews

## 2027-01-08, of d66d749 (after MOVE)
Two bugs. Both need a MOVE of a department with tens of thousands of lines, and large watched tables. I saw no wrong amount, and no data lost by the program.

### Bugs
Both were seen with `STET_MEMORY=1G`, which README.md gives for the largest budget, on four cores. `A` is `d00000-` and `B` is `d00001-`, each padded with `x` to 128 bytes. The budget has 50,000 lines, all in `A`, whose expenses are `e00000-` to `e49999-`, padded in the same way. It was given `SET * * year 123456789012.34`, and the server was then restarted.

**1. A valid MOVE gets no reply, and its editor is cut off, when large tables are being watched.**
- Input: `SET * * year 1000000`, and so on up to `5000000`. Three clients send `WATCH * * year department expense`, are accepted, and read all that they're sent. Then `MOVE A B`, a wait of 3 s, and `MOVE B A`.
- Right answer: `OK 50007` and `OK 50008`, with a CHANGED for each watcher. The ticket says that MOVE "works in a budget that already has 50,000 lines". By NOTES.md, when tables don't fit, it's their watchers that get `busy`.
- What it did: the second MOVE's connection was reset, with no `ERR` or `BYE`, in each of five runs. The log says `task stopped: Memory`. The move wasn't made, and a retry sometimes failed too. Without the five SETs, five moves succeeded, but a watcher was reset instead.
- Also seen with 25,000 such lines in 512 MB, where three tries in a row failed and a watcher was reset. Not seen with two watchers, with names of 64 bytes, or with 5,000 lines in the department.

**2. Watchers whose tables outgrow the room in a MOVE are reset, and not told `BYE busy`.**
- Input: ten clients send `WATCH B * year expense month`, and each gets an empty table. Then `MOVE A B`.
- Right answer: each gets CHANGED or `BYE busy`. NOTES.md says that "a watcher whose table outgrows the room gets `BYE busy`".
- What it did: four got CHANGED, two got `BYE busy`, and four were reset with no message. The log says `task stopped: Memory`. Of 60 watchers, 54 were reset. With short names (`old`, `new`, `e0` to `e49999`), 4 of 60 were.

### For the owner to decide
- **A held total can change after a MOVE.** With `emea/de`, `us/ny` and `asia/jp` at 1200.00 each, `HOLD emea * year` and then `MOVE us/ny emea/ny` make `emea` 2400.00 and `partly_held`. `SET * * year 2400` then cuts it to 1800.00. Each held detail stays put, as the ticket asks, but whoever held the region may have meant its total. A pin would have refused the move.
- **A department with a pin of its own can't be renamed.** It gets `ERR pinned`, which the ticket doesn't list. Between UNPIN and PIN, someone else can change its total. This is NOTES.md's open question.
- **A log that's cut short opens at an earlier revision.** After 51 confirmed edits and a kill, I cut data/state.1 in half. The server started at revision 17, and its log only mentioned 50 torn bytes. That's the store's way, but a partial copy of the data folder could pass for a whole one.
- **Edits can wait for seconds behind tables.** With 50,000 departments that have the longest names, 100 requests at once for `TABLE * * year department expense` kept a SET waiting for 14 s, though 98 of them got `ERR busy`.

### What I tried
- 40,000 random edits of every kind, against a model of my own in exact fractions, with five watchers and a kill every 100 edits. They had names that sort awkwardly (`a`, `a-b`, `a/b`, `a0`), ties and the largest amount. Every reply, CHANGED and table matched, to the odd cent.
- Odd amounts, names and spacing, requests of 1,024 and 1,025 bytes, a request that's cut off or interrupted by a CHANGED, pipelining, and a repeated MOVE.
- Strangers, wrong tokens, the 30 s and 60 s timeouts, and a second server on the same data. With 1,023 more clients signed in, in 512 MB, the next got `BYE busy`, and edits went on.
- Four editors racing MOVE and SET inside a pin, through 30 kills and shutdowns. No confirmed edit, line or hold was lost. A data file that's emptied, removed or has a flipped bit was either refused or did no harm.
- 50,000 lines in four shapes, with 1,000 pins, 200 watchers, stalled watchers and crowds that want large tables.
- README.md's example of an expense that rounding puts 2.50 out. It's as described, and the pins ticket accepts it.

## 2027-01-08, of fb40a0e (the same code, looking where the first review didn't)
Two more bugs. They're like the two above, but need no MOVE. I saw no wrong amount, and no data lost by the program.

### Bugs
Both were seen with `STET_MEMORY=512M`, which is all that README.md asks for short of the largest budget. The budget has 40,000 lines: departments `d0-` to `d3999-`, each with expenses `e0-` to `e9-`, all padded with `x` to 128 bytes. It was given `SET * * year 123456789.01`. I saw neither bug with names of 96, 64 or 32 bytes, nor with 50,000 lines in 1 GB.

**1. After many small edits, nobody can set the whole budget while large tables are watched.**
- Input: 200,000 edits of one detail each, with no restart. Edit `n`, from 0, is `SET department expense mar` with the amount `1000 + n`, taking the lines in turn. Four clients then send `WATCH * * year department expense`, are accepted, and read all that they're sent. Then `SET * * year 200000000`.
- Right answer: `OK 240002`, with a CHANGED for each watcher. The target can be met, and by NOTES.md it's tables that get `busy` when they don't fit.
- What it did: in five of six runs, the editor's connection was reset with no `ERR` or `BYE`, and the edit wasn't made. The log says `task stopped: Memory`. In three of them it stayed that way: four tries over 40 s all failed, and so did `HOLD * * jan`, until a watcher sent UNWATCH. A SET of one detail still worked.
- Also seen with 30,000 lines, six large tables and 600 small ones. Not seen with three watchers, or after 150,000 edits.

**2. A plain SET cuts off a watcher with no message, though its table hasn't grown.**
- Input: the same four watchers, without the small edits. Then `SET * * year 200000000`, `300000000` and `400000000`, 3 s apart.
- Right answer: each watcher gets three CHANGED messages, by rule 6 of NOTES.md. Its table was given room and is the same size, and it's never more than one edit behind. At worst, it should get `BYE busy`.
- What it did: each SET got `OK`, but at the third one watcher was reset, in each of three runs. The log says `task stopped: Memory`.
- Also seen with 30,000 lines and five watchers after 50,000 small edits, and with 15,000 lines and 11 watchers after 200,000.

### For the owner to decide
- **Taking back a slip inside a pin can leave other departments' money moved.** Give `emea/de` 12000.00, `emea/uk` 1200.00 and `emea/fr` nothing, with a line each, and `PIN emea * year`. `SET emea/fr * year 13200` and then `SET emea/fr * year 0` leave the other two at 6600.00 each. That's the rule on zeros, but there's no undo or saved history to get the old amounts from.
- **One expense's month can be well out, and a later raise multiplies that.** With regions `r0` to `r9`, each with 500 departments that have `e0` to `e9`, `SET * * year 6003000` over zeros gives `e0` 50050.00 in each of January to June and 50000.00 in the rest. Its share is 50025.00. After a tenfold raise, January is 250.00 out. README.md gives no guarantee here, but its example is 2.50.
- **A blank line closes the connection.** So does `set` in lower case. Each gets `ERR unknown`, so a stray Enter in `nc` ends the sign-in and the watch, and a file of requests stops at its first blank line. If a file's last line has no newline, that edit is dropped with no reply.
- **When the room is full, a watcher can't change to a smaller table.** With 5,000 departments of ten lines in 1 GB, one that had `* * year department expense` got `ERR busy` for `WATCH * * year department`, which is a tenth of the size. It was accepted after UNWATCH.
- **Restoring a backup under a running server can lose edits that it then confirms.** After `cp backup/* data/`, five SETs got `OK`, and the next start refused the data as damaged. When I swapped the folder for a copy, one SET got `OK` in one of four tries, and was missing after a restart. README.md doesn't say how to back up or restore.

### What I tried
- Long runs: 230,000 changed lines in edits of 1 to 17 lines, and as many PINs. The history's memory stayed within README.md's 220 MB.
- Spreads over 5,000 to 50,000 lines in 512 MB and 1 GB, with the room full of tables and up to 1,000 small ones besides. Up to 60 editors set the whole budget at once.
- 2,000 pipelined requests that each read the whole budget, which held no other edit up for 0.1 s. Pipelined edits from a client that has closed its sending side, and requests sent in pieces for 80 s, with and without a watch.
- Data written by 2c2e898 and f9b1be1, after a kill and after a shutdown. It opens unchanged, and those builds refuse it once it has a pin, as README.md says.
- Six takeovers by `STET_TAKE_OVER`, among 270,000 edits. No revision was lost or given twice.
- A limit on file size that's reached and then lifted, a data folder behind a link, and one that's removed, moved or overwritten while in use.
