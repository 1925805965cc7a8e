# Notes

## Rules that must always hold
1. Every total that I see equals the sum of its details, to the cent.
2. When I set a total, it becomes exactly that amount. Setting it to its current value changes nothing.
3. A spread keeps the proportions of the details that it moves. No detail, department or group of departments gains or loses a whole cent by rounding, a cut never raises a detail, and a raise never cuts one. An edit inside a pin makes two spreads, and this holds of each separately.
4. A held detail stays put until someone releases it, even if it's set directly.
5. A target that can't be met is refused, and a refused edit changes nothing.
6. A pinned total keeps its amount to the cent, under every request but a PIN or UNPIN of that very figure.
7. Any two pins are apart, or one is inside the other, and each has a line.
8. A move keeps each detail's amount and hold under the new name, and never loses or doubles a line.
9. An edit happens whole or not at all, even in a crash, and once it's confirmed it's never lost.
10. I'm sent each cell of my table that changes, in order, and never with the wrong person's name. So after any edit, my table is the same as a fresh one.
11. In the memory that README.md asks for, other people's tables never cost me a valid edit or its reply. The exception is [README.md's limit](README.md#memory) on small tables and watchers that are far behind.
12. A watcher that reads what it's sent is never cut off for lack of room without being told `BYE busy`.
13. Once I've signed in, blank lines among my requests change none of their answers.

## Other rules
- A spread is rounded from the top down, and the same budget and request always give the same answer:
  - Departments are taken in order of name. The running total of their exact shares is rounded to the nearest cent, with halves going up, and each gets what it adds to that rounded total.
  - A department's lines are rounded down, and its odd cents go, one each, to the lines whose expense is owed the most. A line's odd cents go to its months in the same way.
  - An expense or a month is owed what rounding has cost it so far in this spread, counting the shares that were just rounded down. A tie goes to the first expense by name, or the earliest month. A share that's a whole number of cents gets no odd cent.
- A free detail that's zero stays zero, unless all of the free details being spread over are zero. Then they share evenly.
- Holding a total holds each detail that it has now, so a line that's added under it later isn't held.
- Anyone who has signed in may see and edit everything, and release anyone's hold.
- Another year's budget is another server, with its own data folder.
- A name has up to 128 bytes of `a`-`z`, digits, `-` and `_`, with `/` between its levels.
- The budget comes to at most 999,999,999,999,999.99. An amount has no sign, no commas and at most two decimal places. One that's malformed or out of range gets `bad` before any other refusal.
- A table has cells only where there are lines, so one that matches nothing is empty, and can be watched. An edit that matches nothing gets `missing`.
- A watcher is told of each edit while it's no more than 200,000 changed lines behind. A PIN or UNPIN that changes no line counts as one, and a line that's moved counts as two. Past that it gets RESET, which names no editors. Who made an edit isn't saved.
- When TABLE or WATCH gets `ERR busy`, any earlier watch goes on. Cells that have gone count toward a table's room until their watcher has been sent them, unless as many have come in their place. A pin's mark takes no room.
- A connection is closed if it's silent for a minute before signing in, or for 12 hours after unless it's watching. So is one that leaves its messages unread for a minute.
- A request has at most 1,024 bytes, as does a blank line, and has to arrive within 30 seconds of its first.
- A person's name in TOKENS is one word of printable ASCII. A token with a space in it can't be used to sign in. Changing TOKENS takes a restart.
- Guesses at a token are limited only from a public address, and so not behind a tunnel.
