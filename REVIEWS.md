# Reviews
The owner has since settled the questions in both reviews below. NOTES.md has the rules as they are now.

## 2027-01-07, at 1e4f4b1
**No bug found.**

### What I tried
I ran the built program on a terminal, and compared it with separate exact arithmetic in Python.
- About 780 random tables of up to eight stages, with cells from 1e-17 to 9e17, each saved, marked and
  solved. I checked the orders, each condition against its printed formula, R(z), the stable ranges
  against exact roots, three of the measured errors, and each solved table and its undo. I didn't
  check the "impossible" and "not found" answers, beyond their leaving the table alone.
- About 9,000 random keys against a model of the table, marks, undo, redo and "unsaved", at three
  screen sizes. I checked every number drawn in the table, with ties and exponents among the decimals.
- Fehlberg, Cash-Karp, Verner's DVERK and Bogacki-Shampine 5 all get order 5, with no overflow.
  Also Chebyshev and SSP methods of up to 100 stages, and solving 13 stages with all cells marked,
  which took 0.7 s at most.
- Odd typed and pasted values, the mouse while typing, and screens from 1 by 1 to 300 by 90.
- Files that are empty, cut short, doubled, behind a link, or replaced or removed while open.

### For the owner to decide
These are gaps that README.md or NOTES.md names, or that follow from one. I saw each. Tables are
written as in the tickets.

1. **Ctrl-C twice during a long wait loses unsaved work, before the question can be read.** Open 100
   stages of one-digit fractions, change a cell, mark every cell and press `=5`. The screen stands
   still for 109 s. Two Ctrl-Cs in that time don't stop the work, but once it's done the program exits
   without saving. The same happens during a slow edit, where I checked that the question is never
   drawn. NOTES.md lets a second Ctrl-C do that. Should it count only once the question has been shown?
   `q` and then a single Ctrl-C also ends it without saving.
2. **In decimals, a failed condition can show two values that read alike.** This is the open question
   in NOTES.md, and it's easy to meet. Give the classic method the weights
   `0.1666667 0.3333333 0.3333333 0.1666667`, and press `d`. The table reads just like the classic
   method's, but has order 2, and Σ bi ci² reads `✗ … ~0.333333 ~0.333333`.
3. **In fractions, a dialog can cut a number into another.** Load Dormand-Prince at 80 by 24, and
   press `m`. b5 is -2187/6784, and reads `7/6784` beside the menu. README.md says that a number in the
   table is drawn whole or not at all. Should dialogs be as wide as the screen in fractions too?

The owner has already let these stand. Only the times are news.
- The wait grows steeply with the stages. For a first-order Chebyshev method with damping 0.05 and
  cells of 16 decimal places, opening takes 3 s at 50 stages and 45 s at 100, and an edit takes about
  as long. At 150, the screen was still blank after 500 s. The owner was told of 15 s at 100 stages,
  which is right for the undamped method.
- `1; 0 1; 5 3 -9` is stable at h = 1/3 alone, and the screen says "no step size h > 0".
- A hangup loses unsaved work. A file in a missing folder opens as new, and can't be saved until
  that folder is made.

## 2027-01-07, at ffd9000
**No bug found.** This review looked where the one above didn't, and that one's questions are still open.

### What I tried
I ran the built program on a terminal, and compared it with separate arithmetic in Python.
- 3,000 solves of up to eight stages, against my own model of the steps in NOTES.md. 576 were
  impossible and 582 not found. Every outcome, conflict's required value, list of kept cells and table
  agreed. None was an overflow.
- About 1,300 tables built so that R(z) ± 1 has chosen roots: repeated, irrational or very close. No
  stable range was missed or split, and nor was any lone step size that a short decimal can give.
- 200 plots, at three screen sizes and four zooms, with the scale read from their own labels. Also all
  20 measured errors of each table, on the screen and in the file, against 40-digit arithmetic.
- Two editors saving one file at the same moment, 60 times. One always saved, and the other asked.
- Odd file names, dangling and looping links, a save that hits a size limit, a byte-order mark, a key
  given twice, and a method inside `results`. I ran as root, so I couldn't try a write that's denied.
- Keys and mouse reports sent during a wait or split in two, Ctrl-Z and a resize while typing, SIGTERM
  during an edit, 2,000 edits undone, and 150 stages added and removed.
- Extrapolation, Legendre and composed methods of up to 100 stages. No key that I timed took a second.

### For the owner to decide
1. **Solving can take minutes where README.md says "a few seconds for 35" stages.** That's true only of
   short fractions or decimals. With 35 stages of random fractions, all marked, `=5` took 2 s with two
   digits above and below, 13 s with three and 36 s with four. With ten, it hadn't ended after 480 s.
   With just that table's weights marked, it took 68 s and 93 s in two runs to say "Overflow", which
   modular arithmetic in Python finds in about a second. The screen stands still throughout, so question
   1 above applies. I don't count this as a bug, since I saw it only in large, full, random tables: 13
   stages of ten-digit fractions take 2 s at most. Should solving be quicker or be able to be stopped,
   or should README.md just say so? The ten-digit table is this, with b as its last row:

       r = random.Random(1)
       [[Fraction(r.randrange(-10**10, 10**10), r.randrange(10**9, 10**10)) for j in range(i)] for i in range(36)]

2. **The positive real axis is always drawn as unstable.** Open `1; 2 -1`, turn to Stability, and press
   `o` five times. R(z) = 1 + z - z² is stable from z = 1 to 2, and that island is shaded above and
   below, but the axis through it is the dim `─`. With the one weight -1, the same happens at z = 1,
   where R is 0. A test expects this, and no step size for y' = -y is misreported. But the page says
   that z is shaded where |R(z)| ≤ 1, and NOTES.md makes an exception only of the negative real axis.
   Should the positive one be marked too?
