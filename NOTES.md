# Notes

## Open questions about the spec
- **Can the nodes c be edited?** Here they can't. Each is the sum of its row of a. The rooted-tree
  conditions assume that, so a table with other nodes could pass them all and not have that order.
- **Does "triangular" include the diagonal?** Here it doesn't, so every method is explicit.
- **When does arithmetic overflow?** Here, when a sum or a product along the way, in lowest terms,
  has a numerator or a denominator beyond 2^63 - 1.

## Rules that must always hold
1. I'm awarded an order only when every condition up to that order holds in exact fractions.
2. An overflow is reported to me, and never counts as a pass.
3. There's exactly one condition for each rooted tree of up to five nodes.
4. Every failed condition shows me its required value, its actual value and the cells involved.
5. A step size is shown as stable only if a decaying solution stays bounded at that step size.
6. The results that I see and save belong to the table that's on the screen.
7. A method that I saved comes back exactly, and a failed save never destroys it.
