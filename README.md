# Valve Shim Swap Sheet

This page is a worksheet for setting an engine's valve gaps with shims. You type each valve's gap and shim, and list your spares. It works out which thicknesses each valve can take, shuffles the shims that you have so that few need buying, and prints the steps and a shopping list. It runs in the browser with no server, in English and German, and saves as you go.

It's written in Stet, and these commands run from the project's top.

    stet run --watch     # serves it at http://127.0.0.1:8080
    stet test            # runs the tests, some of them in Chromium
    stet test --scripts  # also runs those in test/, which need node and Chromium
    stet prove           # proves the claims
    stet release         # writes site/dist, for any static host. index.de.html is the German page

## A small example

1. The page opens with a made-up engine. Press **Start with my engine**, and choose 2 cylinders. Give the intakes a range of 0.15 to 0.20, and the exhausts 0.25 to 0.30.
2. Type these gaps and shims, and add a spare of 2.60.

   | Valve | Gap | Shim |
   |-|-|-|
   | Intake 1 | 0.27 | 2.50 |
   | Exhaust 1 | 0.22 | 2.55 |
   | Intake 2 | 0.17 | 2.70 |
   | Exhaust 2 | 0.33 | 2.80 |

3. The totals say 3 to fix, 1 to buy and 3 moves. The shopping list has one 2.85, for Exhaust 2, where 2.83–2.88 fits. These are the steps:

   ```
   Starting with a spare
   1. Intake 1    Out 2.50 for Exhaust 1   In 2.60 from spares
   2. Exhaust 1   Out 2.55 to spares       In 2.50 from Intake 1
   Once the new shims have come
   3. Exhaust 2   Out 2.80 to spares       In 2.85 new
   ```

4. While the 2.85 is on order, do the first two steps and tick them. Under **Measure again**, type 0.17 for Intake 1 and 0.27 for Exhaust 1, and press **Record the work**.
5. The grid now has Intake 1 at 0.17 with the 2.60, and Exhaust 1 at 0.27 with the 2.50. The only spare is the 2.55, and only the step for Exhaust 2 is left.

## The rules that always hold

Some engines have their camshaft turned between valves, and an empty valve would then ruin a lobe. For those, tick **Camshaft is turned between valves**, which is called *the box* below. A wrong shim, called a *stand-in*, then fills a valve that would be empty.

- Each physical shim goes to at most one valve, and is never in two places at once.
- Every proposed gap is within its valve's range, ends included.
- Lengths are whole micrometers. An entry with a fourth decimal is refused, and never rounded.
- A worn shim is never reused, even in the valve that it's in or as a stand-in.
- No plan uses the shim that's gone from an empty valve, unless it's among the spares.
- A valve with no available size is named, with the thicknesses that would fit it.
- The plan serves as many valves as it can. Then it buys the fewest shims, then it leaves the fewest valves empty, and then it makes the fewest moves. A move is one shim put into a valve.
- With the box on, a valve with no size keeps its sound shim, whatever that costs the others, and no step leaves a valve empty if a free shim would stand in.
- A stand-in is only put in where it leaves a gap of 0.05 to 1.00 mm, ends included.
- A valve that's marked **leave alone** keeps its shim and gets no step. The others are planned without that shim, even if one then needs a purchase or gets no size.
- Recording neither loses nor invents a sound shim, and keeps each gap with the shim that it was measured with.

## The other rules

### Entries

- Lengths are typed in millimeters, with a comma or a point. All intakes share one range, and all exhausts another.
- An entry counts once Enter is pressed or its field is left, and also when the page is printed, hidden, reloaded or closed. Enter moves on to the next valve, even if its field is read-only.
- A valve whose gap, shim or range is missing or unreadable is left out of the plan, with its shim, and is listed. One that's in range, neither worn nor empty, and has no stand-in needs no shim typed, and then stays as it is.
- A gap of zero is planned as typed. Unless the range starts at zero, a note warns that the valve may be held open, even if it's left alone.
- A list of spares counts only once it's added, and stays in its field after a reload. In it, unlike other fields, each thickness needs a decimal mark and a digit after it, as in "3,00", and can't begin with a comma. A count goes before its thickness, as in "3x2,55", and never reaches across a semicolon. After a slip nothing is added, the list stays, and a note names the first slip.

### The plan

- Any number can be bought of a size that's for sale and isn't struck out.
- Among equal plans, gaps near the middle of their range are preferred. Ticking the box changes no plan in which every valve with no size already keeps its sound shim.
- With the box off, a valve with no size gives up its sound shim if that serves another valve or saves a purchase, but never to save moves. The page says when a valve is left empty.
- The steps that start with a spare come first, then the *rings*, in which valves trade shims, and then the steps that need new shims. Work that takes the shim from a valve with no size comes last.

### Empty valves

- A valve that's marked **empty** keeps its gap and the thickness that it was measured with. It's planned like one with a worn shim, except that nothing comes out. If it's marked worn too, it counts as empty. Changing the mark by hand changes no spares.
- If an empty valve gets neither a size nor a stand-in, it's named as empty, and has no step and no field under "Measure again". That table marks each empty valve.
- An empty valve that isn't planned gets no stand-in. With the box on, one note names all such valves of the head, even if no valve is planned, and says not to turn the camshaft.

### Valves that are left alone

- A valve that's worn or empty, or holds a stand-in, can't be left alone. Marking it worn or empty takes the mark off.
- Such a valve needs a readable gap and range, or it's listed as not planned. No note asks for its shim, and one that can't be read counts as not typed, though the field shows the slip.
- If its gap is out of range, it counts as one to fix, but not as one with no size. One note names all such valves.
- If its typed shim would fit a valve with no size, that valve's note says so, in place of any other cause, and even if its own gap is missing. The note doesn't say so if that shim would only have freed another.
- Its tile and its row under "Measure again" say "left alone". The row has an expected gap only if the gap is in range. The valve can be measured again, and changing the mark doesn't set aside a gap that was measured with its own shim.

### Borrowing a stand-in

- A stand-in is the thickest free shim that will do. A shim is free if it's a sound spare that the plan gives to no valve, or an earlier step sent it to the spares, and it isn't standing in elsewhere.
- Valves that are already empty come first. Each gets its planned shim if that's a spare, and otherwise a stand-in. If none is free, it gets one as soon as a step frees it, and gets its new shim before the other valves get theirs.
- A ring is opened at the valve that takes the thickest stand-in, or at the first of those, and its last step returns that to the spares. It waits for the new shims if only that work frees a stand-in.
- A worn valve with no size gets a stand-in too. A valve with no size that ends with one is still named, with a warning not to run the engine.
- Of several empty or worn valves, the one with the most room chooses first, so that as many as possible get one.
- A valve that stands empty for want of a stand-in, even only until a step frees one, is named in a note and on the shopping list, with the thicknesses that would do.
- Stand-ins are neither moves nor purchases, and their gaps are never shown as expected gaps. The spares show which are borrowed.

### A valve that holds a stand-in

These rules hold with the box on or off.

- Plans treat a recorded stand-in as the valve's own shim, so one that happens to be in range stays. The valve's verdict is of the gap that the stand-in leaves, unless the gap was measured as zero and that's out of range.
- The valve's gap, shim and marks can't be changed in the grid, and its tile says why.
- Removing the stand-in by hand makes it a spare, and marks the valve empty. It also stops being a stand-in when a recorded step takes it out. Recording a gap that was measured with it, or clearing the gaps, makes it the valve's ordinary shim.

### Ticks and new gaps

- A tick is for one valve, the shims that come out and go in, where the new one is from, whether the old one is discarded, and any stand-in that's borrowed or returned. It stays with a step that only gets another number, or sends its sound shim elsewhere. After any other change it's pointed out as from an earlier plan, and can be forgotten.
- A gap under "Measure again" is for the shim that the valve ends with, which may be a stand-in. It's set aside in the same way once the valve is to get another shim, or is no longer in the head.
- If the valve is to get no other shim, that gap is also set aside while its gap, shim, stand-in or empty mark in the grid differs from when it was measured. The same length written another way is no change.
- A click or a tap can end an entry, which then counts. A step is ticked only if a tick would have stayed with it through that entry. **Tick all** ticks nothing if the entry changes, adds or removes any step. **Forget those ticks** forgets only those that were pointed out before the entry, and still are.

### Recording the work

- The work can be recorded after any step. Each ticked valve gets its new shim, loses its marks, and has only a gap that was measured with that shim. Sound shims that came out and didn't go in again become spares. Valves that are left alone keep their mark.
- A valve that's left with no shim keeps its thickness and the last gap that was measured with it, and is marked empty and not worn. One that's left with a stand-in keeps both numbers and has neither mark, and that shim is no longer a spare.
- Recording is refused if a tick or a new gap is from an earlier plan, if a tick can't have happened yet, or if a valve was measured with a shim or a stand-in whose step isn't ticked.
- Ticks are taken in the order of their steps, and a stand-in has to be free by then. So two rings that borrow the same shim can be recorded in either order, but not with the earlier one open and the later one begun.
- **Clear the gaps, keep the shims** starts the next service. It records the work first, and is refused whenever that is. It's also refused if valves of the head would then be empty, and names them. A refusal changes nothing.
- Clearing takes every gap and every "leave alone" off, even from valves that the layout no longer has. An empty one of those keeps its mark.

### Saving and printing

- The whole sheet is saved in the browser at each change, and can be saved as a file. An entry that has counted for two seconds survives a crash of the browser, and comes back a moment after the page is opened again.
- Undo goes back 200 changes at most. It ends when another tab changes the sheet or you leave the page, as you do by reloading it or switching its language.
- The page asks before it replaces a sheet, unless that's blank or the example. The question gives Undo's limits, and has a button that saves the old sheet as a file and leaves the question open.
- The box and the marks are off in a new sheet, and in an older one that was saved without them.
- An older sheet opens with its ticks, and those that today's plan has no step for are pointed out. It's planned by its entries as saved, even if they were changed beside a stand-in, and its new gaps count as measured with those entries. The first change saves it in a new place, which that older version may not read.
- The printout has the plan with its notes, the table for measuring again, and the box if it's on.

## Known limits

- The page takes up to 12 cylinders of 6 valves, gaps up to 2 mm, and shims from 0.1 to 30 mm. A count in a list of spares is 99 at most, and a series of sizes for sale has 400 at most.
- Stet's pages are experimental, and this one has been tried only in Chromium.

These can mislead you about the engine or the shims:

- **"Don't run the engine" is said only of a stand-in in a valve with no size,** and not while a valve's new shim is on order. Clearing the gaps removes that warning, and the word "stand-in" from the tile.
- **Recording accepts a new gap that can't be read,** such as "18" for 0.18, and drops the good one. Only Undo brings it back.
- If you put a spare back into an empty valve and only take off the mark, that shim is counted twice.
- A list of spares can be mistaken for another, so look over what was added. Any number with decimals is a thickness, so "2,55 3,0" adds a 3.00. A count goes to the next thickness, so "2,55 2x 2,60" adds two 2.60s. A comma between digits is a decimal mark, so "2,3" adds one 2.30.
- "Nothing on hand or for sale fits" overlooks the shims of valves that aren't planned.
- In an older sheet, a valve with a stand-in can be called "In range" when it's far out, if its shim was saved blank or unreadable. It's also listed as not planned.
- A version from before stand-ins or "leave alone" ignores them, so don't open a sheet that has either there.
- A tick for a valve that the layout no longer has can be named after another, as "Intake 1" for Intake 1b.

These are about clicks and paper:

- "Forget those gaps", pressed in the middle of an entry, also forgets a gap that this entry sets aside.
- A double click on a spare's × removes the next spare too.
- A click on a size for sale is lost if it ends an entry that moves the sizes.
- If the sizes for sale can't be read, only the screen says so. The printout just says that none is for sale.
- On A5 paper, the shopping list can be printed over the swap order, and "Measure again" is cut off. That hasn't been seen on A4.

## What's proved, checked and tested

What's said here of plans, steps and stand-ins covers only the planned valves, their shims and the spares. A valve is planned if its gap, shim and range can be read, and it isn't left alone. The proofs run from the numbers that were read to the values that the page is given. They don't rule out a panic, which stops the page's work with an error.

### Checked on each call

The search for a plan isn't proved. Its answer goes through two checks, and the page would panic rather than show a plan that failed one. It's proved that a plan which passes them:

- uses no shim twice, and none that's worn or gone, buys only sizes that are for sale, and puts every proposed gap in range;
- with the box on, lets each valve with no size keep its sound shim;
- is the best such plan, by the ranking above;
- leaves a valve with no size only if nothing for sale fits and each sound shim that fits is taken or has to stay, and never if it was in range with a sound shim;
- leaves a valve empty only if it was already, or its shim is worn or goes to another valve.

Whenever a valve's entries are changed or read from a save, it's checked that its marks and its stand-in can go together.

### Proved

- The plan is given each planned valve once and as it was typed, with a recorded stand-in as its shim, along with the box, the spares and exactly the sizes that can be bought.
- A valve with a missing entry is listed, unless it's in range and neither worn nor empty. One that's left alone is listed just if its gap or range can't be read. If none is listed and none is to fix, every valve is in range, counting a stand-in by the gap that it leaves.
- Just the right valves are found for the notes on having no size, needing a stand-in, being left alone though out of range, and being empty and not planned. For a valve with no size, it's found rightly whether it loses its shim, whether a spare or the shim of a valve that's planned or left alone would fit, and whether such a shim stays in a valve with no size.
- Each valve's advice and each line of the shopping list say what the plan does. Each span is exactly the thicknesses that would fit, or would stand in.
- The steps do all of the plan and nothing twice, and name the right valves and shims. None takes a shim out of an empty valve, puts one into a full valve, puts in one that's still in another, or touches a valve that's left alone. A bought shim is asked for only under "Once the new shims have come".
- A tick belongs to one step, and never passes to a step that differs in what a tick is for.
- Stand-ins are borrowed only with the box on. A step that would leave its valve empty then puts in the thickest free shim that will do, if there's one. A valve that's already empty gets one as soon as one is free, unless it's to get a spare. A valve holds one at most, until the step that gives it its shim.
- No entry or mark in the grid changes a valve that holds a stand-in. Removing one by hand adds just that shim to the spares, and marks just that valve empty.
- Recording is refused in just the cases above, and otherwise leaves the grid and the spares as those rules say. Every new gap ends up beside the thickness that it was measured with. No sound shim is lost, and the only new ones were bought.
- Clearing the gaps is refused in just the cases above. It leaves no gap, no stand-in and no "leave alone", and each valve that got a shim has that one. The clearing itself makes each stand-in its valve's shim, and changes no other shim or spare.

### Only tested

- The search passes its checks on heads of up to 72 valves, and does as well as trying every assignment on small ones.
- Tests cover the choice among equal plans, how the steps are grouped and ordered, where a ring is opened and whether it waits, which spares are shown as borrowed, and that the work can be recorded after any step.
- They cover the verdict on a tile, how many valves count as ones to fix, which cause a note gives for having no size, and that no note asks for the shim of a valve that's left alone. They also cover which reason a refusal gives, and which valves its notes name.
- What's proved of recording relies on a new gap being saved with the right shim and entries, and what's proved of clearing on nothing else changing after the recording. Both are only tested.
- Reading and writing millimeters is tested on every length up to 30 mm, and lists of spares on generated ones. It's proved only that a recorded thickness reads back the same, and that a blank is no number.
- All typing, clicking, drawing and printing is only tested. That includes that each field and mark changes its own part of the sheet, that a worn or empty mark takes off "leave alone", and that a click which ends an entry lands on what you saw. `printout.tests` follows the English page's own words with real shims on generated engines.
- Saving, Undo, files and older sheets are only tested. `test/crash.mjs` kills a real Chromium, but doesn't cut the power. `test/print.mjs` sees that the Print button asks the browser to print, once. No test sees the browser's print dialog, or how the printout is split into pages.

## The code

The code is in site/src. The rules have no vars or views, and read well in this order.

1. `lengths`, `head` and `jobs` define what the planner is given.
2. `costs`, `search`, `prices` and `plans` rank plans, find the best and check it.
3. `outcomes` says what a plan means for each valve and for the shopping list.
4. `operations` says what work can be done, `stand_ins` what can stand in, and `order` why a step comes when it does. `instructions` writes out the steps.
5. `sheets` has the saved sheet. Its parts in sheets/ have the job that it gives, each valve's standing, and the ticks and new gaps.
6. `rounds` records the work and clears the gaps. The words in its claims are defined in specs/.

The lemmas are in proofs/. On the page's side, `state` holds the open sheet, `words` has the text, `colors` says what the colors mean, `typing` and `presses` deal with a half-finished entry, and `app` puts the views together. Tests are beside the file that they test, or are named for their subject, and share `helpers.tests` and `page_helpers.tests`.

The page uses Stet's look, data table, dialog, menus, toasts, tooltips, shortcuts, file button, icons and undo. It leaves out two parts that might have fitted. The data table's `grid` is a list of rows, while the entries here have to be laid out like the head. And `zoomable` isn't needed for the map, which is readable as it is and has to print whole.
