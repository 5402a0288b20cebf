# butcher

butcher is a full-screen terminal program for students of numerical analysis. You edit the table of
fractions that defines a Runge-Kutta method, and it tells you how accurate that method is and at which
step sizes it's stable. It can also work out cells of the table for you.

## The ideas that it uses
A **Runge-Kutta method** solves a differential equation y' = f(t, y) in steps of size h. In each step
it samples the slope f a few times, and then moves along a weighted sum of those slopes. Each sample is
called a **stage**. The method's numbers are written in a triangular table, its **Butcher tableau**.
This is the tableau of the classic method, which has four stages:

      0 │
    1/2 │ 1/2
    1/2 │   0  1/2
      1 │   0    0    1
    ────┼────────────────────
        │ 1/6  1/3  1/3  1/6

- The triangle is called **a**, and has a row for each stage. The cell a32, in row 3 and column 2, says
  how much of the second slope is used to reach the point where the third is sampled. A stage uses
  only earlier ones, so the method is *explicit*.
- The numbers on the left are the **nodes** c, which say how far into the step each sample is taken. A
  node is always the sum of its row, so you don't edit it.
- The bottom row has the **weights** b, which say how much each slope counts in the step.

A method has **order** p if halving h divides its error by about 2^p, so a higher order is more
accurate. To have an order, the table has to meet certain equations, the **order conditions**. For
example, order 1 needs the weights to add up to 1, which is written Σ bi = 1. There's one condition for
each small branching diagram called a rooted tree, and 17 in all up to order five. butcher checks them
in exact fractions.

A method is **stable** at a step size if a solution that should decay, that of y' = -y, doesn't grow.
One step of y' = λy multiplies y by a polynomial R(z), where z = hλ, so that takes |R(z)| ≤ 1.

## A first method
You need Stet to build the program, and a UTF-8 terminal of 80 by 24 or more to run it.

    stet build
    tmp/main

It opens and saves method.json, unless you name another file, as in `tmp/main mine.json`. This example
assumes that the file doesn't exist yet, so you start with the classic method. The top line says
`Order 4`, and the cursor is on a21.

**1. Edit the table.** Type `1/3` and press Enter. The node beside a21 follows it, and the order drops
to 1.

**2. Read a condition that fails.** Press `n` to select the next one.

```
 Order 1   4 stages                                        unsaved: method.json
   0 │
 1/3 │ 1/3
 1/2 │   0  1/2
   1 │   0    0    1
 ────┼────────────────────
     │ 1/6  1/3  1/3  1/6
─ Conditions ─ Stability ─ Errors ───── d decimals  j/k select  n next failure ─
   order  condition            required  actual                        tree
 ✓   1    Σ bi                 1         1                           ┃ ●
 ✗   2    Σ bi ci              1/2       4/9                         ┃ │
          cells: a21 a31 a32 a41 a42 a43 b2 b3 b4                    ┃ i
 ✗   3    Σ bi ci²             1/3       31/108                      ┃
          cells: a21 a31 a32 a41 a42 a43 b2 b3 b4                    ┃
 ✗   3    Σ bi aij cj          1/6       5/36
          cells: a21 a31 a32 a42 a43 b3 b4
 ✗   4    Σ bi ci³             1/4       143/648
          cells: a21 a31 a32 a41 a42 a43 b2 b3 b4
 ✗   4    Σ bi ci aij cj       1/8       1/9
          cells: a21 a31 a32 a41 a42 a43 b3 b4
 ✗   4    Σ bi aij cj²         1/12      13/216
          cells: a21 a31 a32 a42 a43 b3 b4
 a31 = 0   Space marks, = solves. Arrows move. Type a fraction to change it.
 Tab page  m methods  a/x add/remove stage  u/r undo/redo  s save  q quit
```

The first line with a `✗` says that order 2 needs the weights times the nodes to add up to 1/2, and that
they now come to 4/9. Below it are the cells that can change that sum, which are also underlined in the
table.

**3. Solve for marked cells.** Press Down twice to reach b1, and Space four times to mark all the
weights. Each now ends in `?`. Press `=` and then `4` to ask for order 4, and it says that this is
impossible with these nodes. Press `=` and then `3`. It says `Solved for order 3.`, and the weights
become 1/10, 3/10, 2/5 and 1/5.

**4. Find the stable step sizes.** Press Tab to turn to the Stability page.

```
 Order 3   4 stages                                        unsaved: method.json
   0 │
 1/3 │   1/3
 1/2 │     0    1/2
   1 │     0      0     1
 ────┼──────────────────────────
     │ 1/10?  3/10?  2/5?  1/5?
─ Conditions ─ Stability ─ Errors ───────── d decimals  i/o zoom in/out  f fit ─
                        ▄▄▄▄│           2.9i  y' = -y stays bounded for
                     ▄███████                 0 < h ≤ 3.231
                  ▄██████████                 ██████████████████████▒··········
                ▄████████████                 0             2            4
               ▄█████████████
               ██████████████                 ▒ and ╍ are stable only in part.
 ──────────────╍━━━━━━━━━━━━┼───────────────  Shaded: z = hλ with |R(z)| ≤ 1,
               ██████████████                 where y' = λy stays bounded.
               ▀█████████████                 R(z) = 1 + z + z^2/2 + z^3/6 +
                ▀████████████                 z^4/30
                  ▀██████████
                     ▀███████
                        ▀▀▀▀│
  -6      -4       -2       0       2
 b4 = 1/5   Space marks, = solves, Esc unmarks all. Arrows move.
 Tab page  m methods  a/x add/remove stage  u/r undo/redo  s save  q quit
```

Your method is stable for step sizes up to 3.231. The plot shades the complex values of z where it's
stable. Another Tab shows the errors that it makes on five test equations.

**5. Save it.** Press `s` to save, and `q` to quit. Your method is now in method.json.

## The keys
| Key | What it does |
|-|-|
| Arrows | Move among the cells of a and b. |
| A digit, `-`, `+` or `.` | Starts a new value, such as `-3/8` or `0.25`. Enter accepts it, and Esc cancels. |
| Enter | Edits the value that's there. |
| Delete, Backspace | Set the cell to 0. |
| Space | Marks or unmarks the cell as an unknown, and moves on. Esc clears all the marks. |
| `=`, then `1` to `5` | Solves the marked cells for that order. |
| `d` | Switches between fractions and decimals. |
| `a`, `x` | Add a stage, and remove the last one. |
| `m` | Loads a well-known method, from Euler to Dormand-Prince. |
| `u`, `r` | Undo and redo. |
| Tab, Shift-Tab | Turn the page: Conditions, Stability, Errors. |
| `j`, `k`, `n` | On Conditions, select the next, the previous, or the next that doesn't hold. If its cells are too many for the page, `j` and `k` go through them in parts. |
| `i`, `o`, `f` | On Stability, zoom in, zoom out, and fit. If the text beside the plot is long, `j` and `k` go through it in parts. |
| `s` | Saves. |
| `q`, Ctrl-C | Quit. |

## Good to know
**Solving.** To derive a method, type a table with the nodes that you want, mark the cells that may
change, and press `=`. A row of a with two or more marks keeps its node. The conditions that are linear
are used first, and when they run out, a cell keeps its value and the message names it. So "impossible"
means that no values would do, while "not found" means that other values in the named cells may.
NOTES.md has the exact steps.

**Long waits.** There's no limit on the number of stages, but each edit holds up the screen until its
stability is worked out. With short fractions and every cell marked, solving for order 5 takes about
0.1 s for 13 stages, a few seconds for 35, and over a minute for 100. With long fractions, 35 stages can
take many minutes. The screen waits for it, and Ctrl-C doesn't cut it short.

**Overflow.** A fraction's numerator and denominator can't go beyond 2^63 - 1. A condition that needs a
larger one is marked `!`, and its order is withheld even if the method has it. The top line then calls
that order undecided, unless another of its conditions plainly fails.

**Decimals.** `d` shows the table and the conditions to six significant digits, and a decimal that
rounding changed begins with `~`. Everything else keeps its fractions. So does a failed condition whose
two values round to the same number, with or without `~`.

**Quitting.** Nothing is saved until you ask. If there are unsaved changes, `q` and Ctrl-C ask first,
and Ctrl-C does nothing while that question is up. If there are none, Ctrl-C ends the program with exit
code 130. A value that you're still typing isn't a change until you press Enter, so Ctrl-C drops it.

**The file.** It's JSON, and has `a` and `b`. Under `results` it has the order, every condition, the
stable step sizes and the measured errors. Only `a` and `b` are read back, so you can write one by hand:

    {"a": [[], ["1/2"]], "b": ["0", "1"]}

## What's proved
`stet prove` shows that these statements hold for every table, against fractions that have no size
limit. They're about the values that are worked out. Reading what you type, what each key runs, and
turning values into the screen or the file are only tested. No proof says that the work ends, or that
it can't stop on an internal error, which Stet calls a panic.

**Orders**
- There's exactly one condition for each rooted tree of up to five vertices, and no other. Each
  requires one over its tree's density, which is the product of the sizes of its subtrees.
  src/shapes.stet defines those.
- An order is awarded only if the condition of every rooted tree up to that size holds exactly.
- A condition that's said to hold does hold. One that's said to fail does fail, and its actual value
  is right.
- An order of five or less is withheld only if one of the conditions up to it failed or overflowed.
- Each node c is the sum of its row, unless it overflows.

**Overflow**
- A condition that overflowed is never counted toward an order.
- A condition or a node overflows if, and only if, a product or a running total on the way to it, in
  lowest terms, needs a numerator or a denominator beyond 2^63 - 1. Sums are taken from left to right.
  A term that uses c1, or a cell on or above the diagonal, is 0 in every table, and what only such terms
  need doesn't count. Any other term does, even if a weight or a cell in it happens to be 0.

**Stability**
- At every fraction z, R(z) is what one step of the method multiplies y by, when it's run stage by
  stage as in src/one_step.stet.
- At every fraction h in a listed range, with its ends as they're rounded, one step of y' = -y
  multiplies y by at most 1 in size. Finding the ranges is only tested, and a very narrow one may be
  left out.

**Solving**
- Solving either leaves the table, undo and redo as they were, or makes one change. The new table has
  at least the order that you asked for, and every unmarked cell and kept node is as it was. The order
  and the nodes are checked on every call, as the next section says.
- Solving says "impossible" only if no fractions in the marked cells, however large, give that order
  with the kept nodes. src/trial.stet defines that.

**Decimals**
- A value's size is rounded correctly to six significant digits, with a tie going away from zero. If
  rounding changed it, its decimal begins with `~`. Writing the digits out, with the sign, point and
  exponent, is only tested.
- Switching between fractions and decimals changes nothing else: not the table, its order, the marks,
  undo, redo, or what counts as saved.

**Results and saving**
- The order, the conditions, the stability and the measured errors are always those of the present
  table, and never left over from an earlier one.
- A save is made from the present table and its results. That table is recorded as the saved one only
  once the write has succeeded. Using that record to say "unsaved", and to ask before you quit, is only
  tested.
- Nothing but a save writes a file.

## What's checked as it runs
- The library's gcd of large integers isn't proved. So each division by one is checked to leave
  nothing over, and panics if it does.
- Each solved table is judged as a typed one is, and its kept nodes are added up again. If it lacked
  the order or had moved one, solving would panic and leave the table as it was.

## What's only tested
`stet test --scripts` tries these on examples and on generated tables. No proof covers them.
- Every stable step size is listed, but for the rounding of a range's ends, and for a range or a lone
  step size that about 16 digits can't pin down. The ranges are compared with running the method
  exactly, up to twelve stages, and with Chebyshev methods, whose ranges are known.
- The plots agree with running the method. Their shading is compared exactly, up to 48 stages and at
  any zoom. Their labels, the positive real axis, and that no solid column holds an unstable step size,
  are checked up to eight stages and eight steps of zoom each way.
- The measured errors are right. They're worked out in floating point.
- Solving finds an answer when the steps in NOTES.md do, and the same one, with the same kept cells,
  conflict or overflow. It's compared with a slow model of those steps, up to six stages. The proofs
  alone would allow a solver that never found one.
- Marks and solving's messages follow NOTES.md. Solving thirteen stages of small fractions, all marked,
  takes two seconds at most.
- A decimal has the right sign, point and exponent, and an exact one has no `~`. It's read back and
  compared with a slow model. A failed condition's two values never read as the same number, and the
  saved file is the same with or without switching.
- The conditions' formulas are the textbook's, and an order is called undecided when it should be.
- The cells listed for a condition are just those that can change its sum, up to seven stages, and no
  other cell changes whether it overflows, up to six.
- A number in the table is drawn whole or not at all, and no dialog leaves part of a number showing.
  Each failed condition can be read in full, up to 40 stages, and so can each stable range and all of
  R(z).
- Ctrl-C never loses unsaved work.
- Fractions are read and written correctly, and the keys and the rest of the screen work as described.
- The file holds the right table and results. A saved method comes back exactly and survives a crash or
  a full disk, and saving asks before it overwrites someone else's change.
