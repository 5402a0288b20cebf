# Notes

## Open questions about the spec
- **Can the nodes c be edited?** Here they can't. Each is the sum of its row of a. The rooted-tree
  conditions assume that, so a table with other nodes could pass them all and not have that order.
- **Does "triangular" include the diagonal?** Here it doesn't, so every method is explicit.
- **When does arithmetic overflow?** Here, when a sum or a product along the way, in lowest terms,
  has a numerator or a denominator beyond 2^63 - 1.
- **Should a stable range be listed however narrow it is?** Here one is left out unless it holds a
  decimal that an F64 prints as, which has about 16 digits. So with R(z) = 1 - z - 6z² - 9z³, which is
  stable only at h = 1/3, the screen says "no step size h > 0". The alternative is to list such a
  place as "near 0.3333", which takes exact root finding.
- **Should there be a limit on the number of stages?** Here there's none, and each edit holds up the
  screen until its stability is worked out. That's about 0.3 s for 35 stages of 16-digit decimals, 4 s
  for 35 stages of unrelated 10-digit fractions, and 15 s for a 100-stage Chebyshev method. The
  alternatives are a limit, or working it out in the background.
- **Should unsaved work outlive a closed terminal, or a file that can't be written?** Here it doesn't.
  The alternatives are a recovery file, and a key to save under another name.

## Rules that must always hold
1. I'm awarded an order only when every condition up to that order holds in exact fractions.
2. An overflow is reported to me, and never counts as a pass.
3. There's exactly one condition for each rooted tree of up to five nodes.
4. Every failed condition shows me its required value, its actual value and the cells involved.
5. A step size is shown as stable only if a decaying solution stays bounded at that step size.
6. The results that I see and save belong to the table that's on the screen.
7. A method that I saved comes back exactly, and a failed save never destroys it.

## Other rules
- A decimal is taken exactly, so 0.333 isn't 1/3. A value that doesn't fit is refused as an overflow,
  and so is one that has a number of more than 5,000 digits in it.
- An overflow withholds an order even if the method has it. The order is called undecided unless
  another of its conditions plainly fails.
- A condition's cells include those that are 0 now, and a node stands for the cells of its row. A
  table with too few stages for a tree has no cells in that sum, and the screen says how many it needs.
- There's no limit on the number of stages. A table that doesn't fit on the screen scrolls, and
  a number that its edge would cut is drawn as `…`.
- A paste is taken only while a value is being typed or edited.
- A line of cells that goes on ends in `↓`.
- The stable step sizes are those of y' = -y, and include |R| = 1. For y' = -ky, divide them by k.
  A range's ends are rounded inward to four digits, or more if it's narrow, and one that's too narrow
  for about 16 digits may be left out. A gap splits a range however narrow it is. So does a place
  where the exact check can't tell.
- On the line of step sizes and on the negative real axis, a column stands for all the step sizes
  nearest to it. It's solid only if they're all stable, and `▒` or `╍` if just some are.
- Off that axis, each half of a character is shaded if |R| ≤ 1 at its middle, in exact fractions.
- A measured error is the largest after any step from t = 0 to 2, with 10, 20, 40 and 80 steps. The
  observed order comes from the last two runs, is left out if either error is below 1e-13, and never
  affects the order that's awarded.
- Nothing is saved until you ask. With unsaved changes, `q` and Ctrl-C ask first, but a second Ctrl-C
  or a signal ends the program without saving.
- A file that isn't a method, or has fields other than `a`, `b` and `results`, is refused at the
  start with exit code 1, and left alone.
- If something else has changed the file since it was opened or saved, saving asks before it
  overwrites that.
