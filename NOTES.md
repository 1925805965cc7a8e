# Notes

## Open questions about the spec
1. What should give way when a crowd of small tables, or a watcher that's far behind, leaves too little memory for a very large edit? Small tables need no room, a watcher may be 200,000 lines behind, and an accepted watch is kept, and at their worst those don't all fit beside rule 14. Today the editor gets `BYE busy`. README.md's section on memory says when that can happen, and how much memory avoids it. A limit on all small tables together, or an earlier RESET, would settle it.
2. Is it right to count a budget as "the largest", which needs 1 GB, when one department has more than 25,000 lines? Any other budget fits in 512 MB, even with 50,000 lines.

## Rules that must always hold
1. Every total that I see equals the sum of its details, to the cent.
2. When I set a total, it becomes exactly that amount, and the details that a spread moves keep their proportions to within a cent.
3. A held figure stays put until someone releases it. If its department is moved, it keeps its amount and its hold under the new name.
4. A target that can't be met is refused, and a refused edit changes nothing.
5. Setting a total to its current value changes nothing.
6. I'm sent each cell of my table that changes, in order, and never with the wrong person's name.
7. An edit happens whole or not at all, and once it's confirmed it's never lost.
8. No department or group of departments gains or loses a whole cent by rounding in a spread.
9. In a spread, a cut never raises a detail, and a raise never cuts one.
10. A pinned total keeps its amount to the cent, under every request but a PIN or UNPIN of that very figure.
11. Any two pins are apart, or one is inside the other, and each has a line.
12. A move changes no detail's amount, and never loses or doubles a line, even in a crash.
13. After a move, as after any edit, each watcher's table is the same as a fresh one.
14. In the memory that README.md asks for, other people's tables never cost me a valid edit or its reply.
15. A watcher that reads what it's sent is never cut off for lack of room without being told `BYE busy`.
16. Once I've signed in, blank lines among my requests change none of their answers.

An edit inside a pin makes two spreads: one over its own figure, and one that takes the innermost pin back to its amount. Rules 2, 8 and 9 hold of each separately.

## Other rules
- A spread is rounded from the top down, and the same budget and request always give the same answer:
  - Departments are taken in order of name. The running total of their exact shares is rounded to the nearest cent, with halves going up, and each gets what it adds to that rounded total.
  - A department's lines are rounded down, and its odd cents go, one each, to the lines whose expense is owed the most. A line's odd cents go to its months in the same way.
  - An expense or a month is owed what rounding has cost it so far in this spread, counting the shares that were just rounded down. A tie goes to the first expense by name, or the earliest month. A share that's a whole number of cents gets no odd cent.
- A free detail that's zero stays zero, unless all of the free details being spread over are zero. Then they share evenly.
- Holding a total holds each detail that it has now. A line that's added under it later isn't held, and the total may change when a department moves in or out.
- No amount is negative, so a target below what's held can't be met.
- Anyone who has signed in may see and edit everything, and release anyone's hold.
- Another year's budget is another server, with its own data folder.
- A held detail can't be set directly either, until it's released.
- A SET that only a pin's other details could make up for gets `pinned` when they can't, even if that's because they're held. `held` and `below_held` are about the figure's own details.
- After the refusals that are about its names, a MOVE gets `pinned` if it would change a pinned total, and then `in_use` if it would leave a pin with no line. Details that are zero may enter or leave a pin.
- A malformed or out-of-range amount gets `bad` before any other refusal, in PIN as in SET.
- A name has up to 128 bytes of `a`-`z`, digits, `-` and `_`, with `/` between its levels. A department or an expense that has lines can't also be a group.
- The budget holds up to 50,000 lines, and comes to at most 999,999,999,999,999.99. An amount has no sign, no commas and at most two decimal places.
- A table has cells only where there are lines, so one that matches nothing is empty, and can be watched. An edit that matches nothing is refused.
- A watcher is told of each edit while it's no more than 200,000 changed lines behind. A PIN or UNPIN that changes no line counts as one, and a line that's moved counts as two. Past that it gets RESET, which names no editors. Who made an edit isn't saved.
- A connection is closed if it's silent for a minute before signing in, or for 12 hours after unless it's watching. So is one that leaves its messages unread for a minute.
- When TABLE or WATCH gets `ERR busy`, any earlier watch goes on. Cells that have gone count toward a table's room until their watcher has been sent them, unless as many have come in their place. A pin's mark takes no room.
- A request has at most 1,024 bytes, as does a blank line, and has to arrive within 30 seconds of its first.
- A person's name in TOKENS is one word of printable ASCII. A token with a space in it can't be used to sign in. Changing TOKENS takes a restart.
- Guesses at a token are limited only from a public address, and so not behind a tunnel.
