# Notes

## Open questions about the spec
None.

## Rules that must always hold
1. I'm awarded an order only when every condition up to that order holds in exact fractions.
2. An overflow is reported to me, and never counts as a pass.
3. There's exactly one condition for each rooted tree of up to five nodes.
4. Every failed condition shows me its required value, its actual value and the cells involved.
5. A step size is shown as stable only if a decaying solution stays bounded at that step size.
6. The results that I see and save belong to the table that's on the screen.
7. A method that I saved comes back exactly, and a failed save never destroys it.
8. Solving either changes nothing, or gives me a table that's awarded at least the order that I asked
   for, with every unmarked cell and kept node exactly as it was.
9. I'm told that it's impossible only if no values of the marked cells could give that order with
   those nodes.
10. Switching between fractions and decimals never changes my table, my marks, undo or redo, the
    order that I'm awarded, or what's saved.
11. In the table and the conditions, a decimal without `~` is exactly the value.
12. Ctrl-C never loses my unsaved work.
13. A failed condition's required and actual values never read as the same number.
14. A cell that isn't listed for a condition never changes its actual value, or whether it overflows.

## Other rules
These are the ones that neither SPEC.md nor README.md gives.

### Editing
- A typed decimal is taken exactly, so 0.333 isn't 1/3. A value that doesn't fit in a fraction is
  refused, and so is one that has a number of more than 5,000 digits in it.
- A paste is taken only while a value is being typed or edited.

### The screen
- A table that doesn't fit on the screen scrolls, and a number that its edge would cut is drawn as `…`.
- Every dialog is as wide as the screen, so that it can't cover part of a number. While one is up, a
  number on the page that runs over two or more lines is drawn as `…`, and so is a term of R(z) whose
  minus sign is on the line above.
- A click on a page's title opens that page, and a click on a condition selects it.

### Conditions
- A condition's cells include those that are 0 now, and a node stands for the cells of its row. A
  table with too few stages for a tree has no cells in that sum, and the screen says how many it needs.
- A line of cells that goes on ends in `↓`.
- The selected condition's tree is left out on a screen of fewer than 76 columns.

### Stability and errors
- The stable step sizes are those of y' = -y. For y' = -ky, divide them by k. A range's ends are
  rounded inward to four digits, or more if it's narrow. A gap splits a range however narrow it is. So
  does a place where the exact check can't tell.
- On the line of step sizes and on the negative real axis, a column stands for all the step sizes
  nearest to it. It's solid only if they're all stable, and `▒` or `╍` if just some are.
- Right of 0, a column of the real axis is a solid `━` if |R| ≤ 1 at its middle, in exact fractions,
  and `─` if not.
- Off the real axis, each half of a character is shaded if |R| ≤ 1 at its middle, in exact fractions.
- The plots zoom up to 100 steps each way.
- A measured error is the largest after any step from t = 0 to 2, with 10, 20, 40 and 80 steps. The
  observed order comes from the last two runs, is left out if either error is below 1e-13, and never
  affects the order that's awarded.

### The file
- A file that isn't a method, or has fields other than `a`, `b` and `results`, is refused at the
  start with exit code 1, and left alone. So is a folder. A file in a missing folder opens as new, and
  can't be saved until that folder is made.
- If something else has changed or removed the file since it was opened or saved, saving asks before
  it overwrites that. Agreeing only saves, even if the save was on the way to quitting.
- A signal ends the program without saving.

### Marking and solving
- Marks aren't saved or undone, and aren't an unsaved change. A mark stays with its cell until that
  cell is removed, even by an undo or a redo. Loading a well-known method clears them all.
- In a row of a with one mark, the node moves with that cell.
- The answer is the one that's reached this way:
  1. A marked cell is open until the kept nodes and the conditions used so far leave it one possible
     value. A node is open while it moves with an open cell. Everything else is fixed.
  2. Use each condition up to that order that's linear: none of its products has two open factors,
     ignoring products with a fixed factor of 0. A square counts as two, and products count even if
     they cancel. Repeat as cells become fixed.
  3. If cells are still open, the first keeps its present value, and step 2 resumes. Cells that move
     a node come first, from the top; then the weights, left to right; then the rest of a, row by row.
- There are four outcomes, and the last three leave the table, undo and redo as they were.
  - **Solved.** The new values are one change. The message gives the order that was asked for, and
    the one that's awarded if that's higher, and names the cells that kept their values in step 3.
  - **Impossible.** The conditions conflict before step 3 is used. The message names the one that
    couldn't be met, when the lowest linear condition is always used next.
  - **Not found.** They conflict after step 3 was used. The message names the cells that were kept.
  - **Overflow.** A value in the answer doesn't fit, or a condition up to that order would overflow in
    the new table. Large numbers met only while solving don't count.
- If nothing is marked, or the table already has that order or higher, solving says so and changes
  nothing. With nothing marked, `=` says so at once but still takes the order or Esc, so that a quick
  `=4` doesn't start typing in a cell. Any other key is ignored while it asks.
- Every message can be read whole at 80 by 24. A list of cells names 20, and then counts the rest.

### Decimals
- The program always starts in fractions, and `d` switches while browsing, on any page. The key is
  shown only while browsing, since in the dialog for quitting `d` discards.
- A `~` comes before any minus sign.
- Zeros at the end of the part after the point are dropped, and so is a point with nothing after it.
- If the rounded number isn't 0, and its size is below 0.0001 or is 1,000,000 or more, it has one
  digit before the point and a signed two-digit exponent, as in `2.5e+06`.
- In decimals, the table's columns are one space apart, so that Dormand-Prince fits in 80 columns.
