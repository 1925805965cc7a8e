# Notes

## Open questions about the spec
- **What if all the details that may move are zero?** They have no proportions, so the amount is spread evenly over them. Refusing it would leave no way to fill in a new budget from the top.
- **Can a total be held while its details move?** No. The spec speaks of held details, so holding a total holds each detail that it has now. A line that's added under it later isn't held.
- **May an amount be negative?** No. With mixed signs, a small cut could move details by huge amounts in both directions. So a target below what's held can't be met.
- **Who may do what?** Anyone who has signed in may see and edit everything, and release anyone's hold.
- **How many years are there?** One. Another year's budget is another server, with its own data folder.

## Rules that must always hold
1. Every total that I see equals the sum of its details, to the cent.
2. When I set a total, it becomes exactly that amount, and its free details keep their proportions to within a cent.
3. A held figure stays put until someone releases it.
4. A target that can't be met is refused, and a refused edit changes nothing.
5. Setting a total to its current value changes nothing.
6. I'm sent each cell of my table that changes, in order, and never with the wrong person's name.
7. An edit happens whole or not at all, and once it's confirmed it's never lost.
