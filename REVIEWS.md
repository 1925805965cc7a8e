# Reviews

## 2027-01-08, of d66d749 (after MOVE)
Two bugs. Both need a MOVE of a department with tens of thousands of lines, and large watched tables. I saw no wrong amount, and no data lost by the program.

### Bugs
Both were seen with `STET_MEMORY=1G`, which README.md gives for the largest budget, on four cores. `A` is `d00000-` and `B` is `d00001-`, each padded with `x` to 128 bytes. The budget has 50,000 lines, all in `A`, whose expenses are `e00000-` to `e49999-`, padded in the same way. It was given `SET * * year 123456789012.34`, and the server was then restarted.

**1. A valid MOVE gets no reply, and its editor is cut off, when large tables are being watched.**
- Input: `SET * * year 1000000`, and so on up to `5000000`. Three clients send `WATCH * * year department expense`, are accepted, and read all that they're sent. Then `MOVE A B`, a wait of 3 s, and `MOVE B A`.
- Right answer: `OK 50007` and `OK 50008`, with a CHANGED for each watcher. The ticket says that MOVE "works in a budget that already has 50,000 lines". By NOTES.md, when tables don't fit, it's their watchers that get `busy`.
- What it did: the second MOVE's connection was reset, with no `ERR` or `BYE`, in each of five runs. The log says `task stopped: Memory`. The move wasn't made, and a retry sometimes failed too. Without the five SETs, five moves succeeded, but a watcher was reset instead.
- Also seen with 25,000 such lines in 512 MB, where three tries in a row failed and a watcher was reset. Not seen with two watchers, with names of 64 bytes, or with 5,000 lines in the department.

**2. Watchers whose tables outgrow the room in a MOVE are reset, and not told `BYE busy`.**
- Input: ten clients send `WATCH B * year expense month`, and each gets an empty table. Then `MOVE A B`.
- Right answer: each gets CHANGED or `BYE busy`. NOTES.md says that "a watcher whose table outgrows the room gets `BYE busy`".
- What it did: four got CHANGED, two got `BYE busy`, and four were reset with no message. The log says `task stopped: Memory`. Of 60 watchers, 54 were reset. With short names (`old`, `new`, `e0` to `e49999`), 4 of 60 were.

### For the owner to decide
- **A held total can change after a MOVE.** With `emea/de`, `us/ny` and `asia/jp` at 1200.00 each, `HOLD emea * year` and then `MOVE us/ny emea/ny` make `emea` 2400.00 and `partly_held`. `SET * * year 2400` then cuts it to 1800.00. Each held detail stays put, as the ticket asks, but whoever held the region may have meant its total. A pin would have refused the move.
- **A department with a pin of its own can't be renamed.** It gets `ERR pinned`, which the ticket doesn't list. Between UNPIN and PIN, someone else can change its total. This is NOTES.md's open question.
- **A log that's cut short opens at an earlier revision.** After 51 confirmed edits and a kill, I cut data/state.1 in half. The server started at revision 17, and its log only mentioned 50 torn bytes. That's the store's way, but a partial copy of the data folder could pass for a whole one.
- **Edits can wait for seconds behind tables.** With 50,000 departments that have the longest names, 100 requests at once for `TABLE * * year department expense` kept a SET waiting for 14 s, though 98 of them got `ERR busy`.

### What I tried
- 40,000 random edits of every kind, against a model of my own in exact fractions, with five watchers and a kill every 100 edits. They had names that sort awkwardly (`a`, `a-b`, `a/b`, `a0`), ties and the largest amount. Every reply, CHANGED and table matched, to the odd cent.
- Odd amounts, names and spacing, requests of 1,024 and 1,025 bytes, a request that's cut off or interrupted by a CHANGED, pipelining, and a repeated MOVE.
- Strangers, wrong tokens, the 30 s and 60 s timeouts, and a second server on the same data. With 1,023 more clients signed in, in 512 MB, the next got `BYE busy`, and edits went on.
- Four editors racing MOVE and SET inside a pin, through 30 kills and shutdowns. No confirmed edit, line or hold was lost. A data file that's emptied, removed or has a flipped bit was either refused or did no harm.
- 50,000 lines in four shapes, with 1,000 pins, 200 watchers, stalled watchers and crowds that want large tables.
- README.md's example of an expense that rounding puts 2.50 out. It's as described, and the pins ticket accepts it.
