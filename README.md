# butcher

A full-screen terminal editor for the Butcher tableau of an explicit Runge-Kutta method. As you edit
its fractions, it checks the 17 order conditions up to order five exactly, plots where the method is
stable, and measures its errors on five test equations. It also solves exactly for cells that
you mark.

    stet build
    tmp/main              # opens and saves method.json
    tmp/main mine.json    # or a file of your choice

A new file starts as the classic fourth-order method. Type `1/3` and Enter to see it drop to order
1, `n` to go to a condition that fails, and `u` to undo. It needs a UTF-8 terminal, and is laid out
for 80 by 24 or more.

| Key | What it does |
|-|-|
| Arrows | Move among the cells of a and b. Each node c is the sum of its row. |
| A digit, `-`, `+` or `.` | Types a new value, such as `-3/8` or `0.25`. Enter accepts it, and Esc cancels. |
| Enter | Edits the value that's there. |
| Delete, Backspace | Set the cell to 0. |
| Space | Marks or unmarks the cell as an unknown, and moves on. A marked cell ends in `?`. Esc clears all the marks. |
| `=`, then `1` to `5` | Solves the marked cells for that order. |
| `d` | Switches the table and the conditions between fractions and decimals of six significant digits. A decimal that rounding changed begins with `~`. The cursor's line keeps its fraction, and so does a failed condition whose two values would round alike. |
| `a`, `x` | Add a stage, and remove the last one. |
| `m` | Loads a well-known method, from Euler to Dormand-Prince. |
| `u`, `r` | Undo and redo. |
| Tab, Shift-Tab | Turn the page: Conditions, Stability, Errors. |
| `j`, `k`, `n` | On Conditions: select the next, the previous, or the next that doesn't hold. Its cells are underlined in the table. If they're too many for the page, `j` and `k` go through them in parts. |
| `i`, `o`, `f` | On Stability: zoom in, zoom out, and fit. If the text beside the plot is long, `j` and `k` go through it in parts. |
| `s`, `q` | Save, and quit. Ctrl-C quits too. With unsaved changes, `q` and Ctrl-C ask first. |

To derive a method, type a table with the nodes that you want, mark the cells that may change, and
press `=`. A row of a with two or more marks keeps its node. The conditions that are linear are used
first, and when they run out, a cell keeps its value and the message names it. So "impossible" means
that no values would do, while "not found" means that other values in the named cells may. NOTES.md
has the exact steps. With short fractions and every cell marked, order 5 takes about 0.1 s for 13
stages, a few seconds for 35, and over a minute for 100. With long fractions, 35 stages can take many
minutes. The screen waits for it, and Ctrl-C doesn't cut it short.

The file is JSON. It has `a` and `b`, and under `results` the order, every condition, the stable
step sizes and the measured errors. Only `a` and `b` are read back, so you can write one by hand:

    {"a": [[], ["1/2"]], "b": ["0", "1"]}

## What's proved
These hold for every table, against fractions that have no size limit. They're about the values that
are worked out. Reading what you type, what each key runs, and turning values into the screen or the
file are only tested. No proof says that the work ends, or that it can't panic.

**Orders**
- There's exactly one condition for each rooted tree of up to five nodes, and no other. Each requires
  one over its tree's density. Trees and densities are defined for this in src/shapes.stet.
- An order is awarded only if the condition of every rooted tree up to that size holds exactly.
- A condition that's said to hold does hold. One that's said to fail does fail, and its actual value
  is right.
- An order of five or less is withheld only if one of the conditions up to it failed or overflowed.
- Each node c is the sum of its row, unless it overflows.

**Overflow**
- A condition that overflowed is never counted toward an order.
- A condition or a node overflows if, and only if, a product or a running total on the way to it needs
  a numerator or a denominator beyond 2^63 - 1. Sums are taken from left to right. A term that's 0 in
  every table, since it uses c1 or a cell on or above the diagonal, doesn't count. Any other does, even
  if its weight is 0.

**Stability**
- At every fraction z, R(z) is what one step of the method multiplies y by, when it's run stage by
  stage as in src/one_step.stet.
- At every fraction h in a listed range, with its ends as they're rounded, one step of y' = -y
  multiplies y by at most 1 in size. Finding the ranges is only tested, and a very narrow one may be
  left out.

**Solving**
- Solving either leaves the table, undo and redo as they were, or makes one change. The new table has
  at least the order that you asked for, and every unmarked cell and kept node is as it was. The order
  and the nodes are checked on every call, as the next section says.
- Solving says "impossible" only if no fractions in the marked cells, however large, give that order
  with the kept nodes. src/trial.stet defines that.

**Decimals**
- A value's size is rounded correctly to six significant digits, with a tie going away from zero. If
  rounding changed it, its decimal begins with `~`. Writing the digits out, with the sign, point and
  exponent, is only tested.
- Switching between fractions and decimals changes nothing else: not the table, its order, the marks,
  undo, redo, or what counts as saved.

**Results and saving**
- The order, the conditions, the stability and the measured errors are always those of the present
  table, and never left over from an earlier one.
- A save is made from the present table and its results. That table is recorded as the saved one only
  once the write has succeeded. Using that record to say "unsaved", and to ask before you quit, is only
  tested.
- Nothing but a save writes a file.

## What's checked as it runs
- The library's gcd of large integers isn't proved. So each division by one is checked to leave
  nothing over, and panics if it does.
- Each solved table is judged as a typed one is, and its kept nodes are added up again. If it lacked
  the order or had moved one, solving would panic and leave the table as it was.

## What's only tested
- That every stable step size is listed, but for the rounding of a range's ends, and for a range or a
  lone step size that about 16 digits can't pin down. The ranges are compared with running the method
  exactly, up to twelve stages, and with Chebyshev methods.
- The plots. Their shading is compared with running the method exactly, up to 48 stages and at any
  zoom. Their labels, the positive real axis, and that no solid column holds an unstable step size, are
  checked up to eight stages and eight steps of zoom each way.
- The measured errors, which are in floating point.
- That solving finds an answer when the steps in NOTES.md do, and the same one, with the same kept
  cells, conflict or overflow. It's compared with a slow model of those steps, up to six stages. The
  proofs alone would allow a solver that never found one.
- The marks, solving's messages, and that thirteen marked stages take two seconds at most.
- A decimal's text: its sign, point and exponent, and that an exact one has no `~`. It's read back and
  compared with a slow model. Also that a failed condition's two values never read as the same number,
  and that the saved file is the same with or without switching.
- The conditions' formulas, and when an order is called undecided.
- That the cells listed for a condition are just those that can change its sum, up to seven stages,
  and that no other cell changes whether it overflows, up to six.
- That a number in the table is drawn whole or not at all, and that no dialog leaves part of a number
  showing. Also that each failed condition can be read in full, up to 40 stages, and that each stable
  range and all of R(z) can be.
- That Ctrl-C never loses unsaved work.
- Reading and writing fractions, the rest of the screen, and the keys.
- That the file holds the right table and results, that a saved method comes back exactly and survives
  a crash or a full disk, and that saving asks before it overwrites someone else's change.
