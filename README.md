# Valve Shim Swap Sheet

A worksheet for setting an engine's valve gaps with shims. It works out which thicknesses each valve can take, and shuffles the shims you already have so that few need buying. It runs in the browser with no server, in English and German, and saves as you go.

1. Set the engine's layout, and the intake and exhaust ranges from its manual.
2. Type each valve's gap and shim in millimeters, with a comma or a point. Mark any shim that's worn.
3. List your spares, and strike out the sizes that you can't buy.
4. Follow the shopping list and the swap order, on the screen or printed.
5. Measure again. **Record the work** takes the ticked steps and the new gaps into the sheet, for another round or the next service.

It's written in Stet, whose pages are experimental, and has been tried only in Chromium.

    stet run --watch    # serves it at http://127.0.0.1:8080
    stet test           # runs the tests, some of them in Chromium
    stet prove          # proves the claims
    stet release        # writes site/dist, for any static host. index.de.html is the German page

## The rules that it keeps

- Each physical shim goes to at most one valve.
- Every proposed gap is within that valve's range, ends included.
- Lengths are whole micrometers. An entry with a fourth decimal is refused, and never rounded.
- A worn shim is never reused, even in the valve that it's in.
- A valve with no available size is named, with the thicknesses that would fit it.
- The plan serves as many valves as can be served. Then it buys the fewest shims, and then it makes the fewest moves. A move is one shim put into a valve.

Where the brief is silent, it does this:

- Among equal plans, it prefers gaps near the middle of their range.
- A valve that gets no size keeps its old shim, unless that's worn or another valve needs it. The page says when one is left empty.
- A valve whose gap, shim or range is missing or unreadable is left out of the plan, with its shim, and is listed. One that's in range needs no shim typed, and stays as it is.
- A gap of zero is planned as typed, with a warning, since the valve may be held open.
- All intakes share one range, and all exhausts another. Any number of a size that's for sale can be bought.
- It takes up to 12 cylinders of 6 valves, gaps up to 2 mm, and shims from 0.1 to 30 mm.

## What's checked, proved and tested

**Checked on every call.** The search for a plan isn't proved. Its answer goes through two checks, and if one failed, the page would panic rather than show that plan. It's proved that a plan which passes them:

- uses no shim twice, keeps no worn shim in the engine, buys only sizes on the job's list, and puts every proposed gap in range (`plans.stet`);
- can't be beaten by any other that keeps those rules, on valves served, then purchases, then moves (`prices.stet`).

**Proved.**

- The planner is given each filled-in valve of the head exactly once, the sheet's spares, and no size that's struck out (`sheets.stet`).
- The span of thicknesses that's worked out for a valve is exactly those that fit it (`jobs.stet`).
- A valve's advice has the planned thickness and the gap that it gives, and every valve that gets no size is on the list of shortages (`outcomes.stet`).
- The swap order does all of the plan, and nothing twice. It never puts a shim into a full valve, or one that's still in another (`order.stet`).

These proofs are about calls that return, and don't rule out a panic.

**Only tested.** That the search always passes its checks, for which it's also compared with trying every assignment on small engines. The choice among equal plans. Reading and writing millimeters, and making a valve and a series of sizes from what was typed. The shopping list, the wording of the steps, and recording the work. Saving, undo, and all that the page draws and prints.

## The code

It's in site/src. The rules have no vars or views, and read well in this order: `lengths`, `head`, `jobs`, `costs`, `search`, `prices`, `plans`, `order`, `outcomes`, `instructions`, `sheets` and `rounds`. `state` holds the open sheet, `words` has the page's text, and `app` puts the views together.

The page uses Stet's look, data table, dialog, menus, toasts, tooltips, shortcuts, file button, icons and undo. It leaves out two parts that might have fitted. The data table's `grid` is a list of rows, while the entries here have to be laid out like the head. And `zoomable` isn't needed for the map, which is readable as it is and has to print whole.
