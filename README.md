# butcher

A full-screen terminal editor for the Butcher tableau of an explicit Runge-Kutta method. As you edit
its fractions, it checks the 17 order conditions up to order five exactly, plots where the method is
stable, and measures its errors on five test equations.

    stet build
    tmp/main              # opens and saves method.json
    tmp/main mine.json    # or a file of your choice

A new file starts as the classic fourth-order method. Type `1/3` and Enter to see it drop to order
1, `n` to go to a condition that fails, and `u` to undo. It needs a UTF-8 terminal, and is laid out
for 80 by 24 or more.

| Key | What it does |
|-|-|
| Arrows | Move among the cells of a and b. Each node c is the sum of its row. |
| A digit, `-`, `+` or `.` | Types a new value, such as `-3/8` or `0.25`. Enter accepts it, and Esc cancels. |
| Enter | Edits the value that's there. |
| Delete, Backspace | Set the cell to 0. |
| `a`, `x` | Add a stage, and remove the last one. |
| `m` | Loads a well-known method, from Euler to Dormand-Prince. |
| `u`, `r` | Undo and redo. |
| Tab, Shift-Tab | Turn the page: Conditions, Stability, Errors. |
| `j`, `k`, `n` | On Conditions: select the next, the previous, or the next that doesn't hold. Its cells are underlined in the table. If they're too many for the page, `j` and `k` go through them in parts. |
| `i`, `o`, `f` | On Stability: zoom in, zoom out, and fit. If the text beside the plot is long, `j` and `k` go through it in parts. |
| `s`, `q` | Save, and quit. |

The file is JSON. It has `a` and `b`, and under `results` the order, every condition, the stable
step sizes and the measured errors. Only `a` and `b` are read back, so you can write one by hand:

    {"a": [[], ["1/2"]], "b": ["0", "1"]}

## What's proved
For every table, against sums of fractions that have no size limit:
- An order is awarded only if the condition of every generated tree up to that order holds exactly.
- A condition that overflowed is never counted toward an order.
- A condition that's found to hold does, and one that's found to fail does, with that actual value.
- An order of five or less is withheld only if one of the conditions up to it failed or overflowed.
- The verdict that's kept with a table is that table's.

## What's only tested
- That the generated trees are all 17, once each, with the right sizes, densities and formulas.
- That an overflow isn't reported for no reason. The proof would allow that, so the tests check that
  nine well-known methods get their orders.
- That the cells listed for a condition are just those that can change its sum, up to seven stages.
- The stable step sizes. They're found in exact arithmetic, and compared with running the method.
- The plot and the measured errors, which are in floating point.
- Reading fractions, the screen, the keys, and saving, including crashes and a full disk.
