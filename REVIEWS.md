# Reviews

## 2027-01-07, at 1e4f4b1
**No bug found.**

### What I tried
I ran the built program on a terminal, and compared it with separate exact arithmetic in Python.
- About 780 random tables of up to eight stages, with cells from 1e-17 to 9e17, each saved, marked and
  solved. I checked the orders, each condition against its printed formula, R(z), the stable ranges
  against exact roots, three of the measured errors, and each solved table and its undo. I didn't
  check the "impossible" and "not found" answers, beyond their leaving the table alone.
- About 9,000 random keys against a model of the table, marks, undo, redo and "unsaved", at three
  screen sizes. I checked every number drawn in the table, with ties and exponents among the decimals.
- Fehlberg, Cash-Karp, Verner's DVERK and Bogacki-Shampine 5 all get order 5, with no overflow.
  Also Chebyshev and SSP methods of up to 100 stages, and solving 13 stages with all cells marked,
  which took 0.7 s at most.
- Odd typed and pasted values, the mouse while typing, and screens from 1 by 1 to 300 by 90.
- Files that are empty, cut short, doubled, behind a link, or replaced or removed while open.

### For the owner to decide
These are gaps that README.md or NOTES.md names, or that follow from one. I saw each. Tables are
written as in the tickets.

1. **Ctrl-C twice during a long wait loses unsaved work, before the question can be read.** Open 100
   stages of one-digit fractions, change a cell, mark every cell and press `=5`. The screen stands
   still for 109 s. Two Ctrl-Cs in that time don't stop the work, but once it's done the program exits
   without saving. The same happens during a slow edit, where I checked that the question is never
   drawn. NOTES.md lets a second Ctrl-C do that. Should it count only once the question has been shown?
   `q` and then a single Ctrl-C also ends it without saving.
2. **In decimals, a failed condition can show two values that read alike.** This is the open question
   in NOTES.md, and it's easy to meet. Give the classic method the weights
   `0.1666667 0.3333333 0.3333333 0.1666667`, and press `d`. The table reads just like the classic
   method's, but has order 2, and Σ bi ci² reads `✗ … ~0.333333 ~0.333333`.
3. **In fractions, a dialog can cut a number into another.** Load Dormand-Prince at 80 by 24, and
   press `m`. b5 is -2187/6784, and reads `7/6784` beside the menu. README.md says that a number in the
   table is drawn whole or not at all. Should dialogs be as wide as the screen in fractions too?

The owner has already let these stand. Only the times are news.
- The wait grows steeply with the stages. For a first-order Chebyshev method with damping 0.05 and
  cells of 16 decimal places, opening takes 3 s at 50 stages and 45 s at 100, and an edit takes about
  as long. At 150, the screen was still blank after 500 s. The owner was told of 15 s at 100 stages,
  which is right for the undamped method.
- `1; 0 1; 5 3 -9` is stable at h = 1/3 alone, and the screen says "no step size h > 0".
- A hangup loses unsaved work. A file in a missing folder opens as new, and can't be saved until
  that folder is made.
