# Notes

## Open questions about the spec
- **What if all the details that may move are zero?** They have no proportions, so the amount is spread evenly over them. Refusing it would leave no way to fill in a new budget from the top.
- **Can a total be held while its details move?** No. The spec speaks of held details, so holding a total holds each detail that it has now. A line that's added under it later isn't held.
- **May an amount be negative?** No. With mixed signs, a small cut could move details by huge amounts in both directions. So a target below what's held can't be met.
- **Who may do what?** Anyone who has signed in may see and edit everything, and release anyone's hold.
- **How many years are there?** One. Another year's budget is another server, with its own data folder.

## Rules that must always hold
1. Every total that I see equals the sum of its details, to the cent.
2. When I set a total, it becomes exactly that amount, and its free details keep their proportions to within a cent.
3. A held figure stays put until someone releases it.
4. A target that can't be met is refused, and a refused edit changes nothing.
5. Setting a total to its current value changes nothing.
6. I'm sent each cell of my table that changes, in order, and never with the wrong person's name.
7. An edit happens whole or not at all, and once it's confirmed it's never lost.

## Other rules
- Odd cents go to the details that rounding cost the most. In a tie they go to the first, by department, expense and month. Rounding is by detail, so a subtotal can be a few cents from its exact share.
- A free detail that's zero stays zero, unless all of the free details being spread over are zero.
- A held detail can't be set directly either, until it's released.
- A name has up to 128 bytes of `a`-`z`, digits, `-` and `_`, with `/` between its levels. A department or an expense that has lines can't also be a group.
- The budget holds up to 50,000 lines, and comes to at most 999,999,999,999,999.99. An amount has no sign, no commas and at most two decimal places.
- A table has cells only where there are lines, so one that matches nothing is empty, and can be watched. An edit that matches nothing is refused.
- A watcher is told of each edit while it's no more than 200,000 changed lines behind. Past that it gets RESET, which names no editors. Who made an edit isn't saved.
- A connection is closed if it's silent for a minute before signing in, or for 12 hours after unless it's watching. So is one that leaves its messages unread for a minute, or for a few seconds if memory is short.
- A request has at most 1,024 bytes, and has to arrive within 30 seconds of its first.
- A person's name in TOKENS is one word of printable ASCII. Changing TOKENS takes a restart.
