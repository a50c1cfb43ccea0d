# Valve Shim Swap Sheet

A worksheet for setting an engine's valve gaps with shims. It works out which thicknesses each valve can take, and shuffles the shims you already have so that few need buying. It runs in the browser with no server, in English and German, and saves as you go.

1. Set the engine's layout, and the intake and exhaust ranges from its manual. If an empty bucket would ruin a lobe, tick **Camshaft is turned between valves**.
2. Type each valve's gap and shim in millimeters, with a comma or a point. Mark any shim that's worn, any valve that's empty, and any that you want left alone.
3. List your spares, and strike out the sizes that you can't buy.
4. Follow the shopping list and the swap order, on the screen or printed.
5. Measure again. **Record the work** takes the ticked steps and the new gaps into the sheet, for another round or the next service.

It's written in Stet, whose pages are experimental, and has been tried only in Chromium.

    stet run --watch     # serves it at http://127.0.0.1:8080
    stet test            # runs the tests, some of them in Chromium
    stet test --scripts  # also runs those in test/, which need node and Chromium
    stet prove           # proves the claims
    stet release         # writes site/dist, for any static host. index.de.html is the German page

## The rules that it keeps

- Each physical shim goes to at most one valve.
- Every proposed gap is within that valve's range, ends included.
- Lengths are whole micrometers. An entry with a fourth decimal is refused, and never rounded.
- A worn shim is never reused, even in the valve that it's in.
- No plan uses the shim that's gone from an empty valve, unless it's among the spares.
- Recording neither loses nor invents a sound shim, and keeps each gap with the shim that it was measured with.
- A valve with no available size is named, with the thicknesses that would fit it.
- The plan serves as many valves as can be served. Then it buys the fewest shims, then it leaves the fewest valves without a shim, and then it makes the fewest moves. A move is one shim put into a valve. So a valve may be left empty to serve another or to save a purchase, but never to save moves.
- If the camshaft is turned between valves, a valve with no size keeps its sound shim, whatever that costs the others, and the ranking is among such plans. No step then leaves a valve empty if a free shim would stand in.
- No stand-in is worn, is put in where it would leave a gap outside 0.05–1.00 mm, or is in two places at once.
- A valve that's marked **leave alone** keeps its shim and gets no step. No other valve gets that shim, even as a stand-in. The ranking above is of the other valves, and of the shims that are left.

Where the brief is silent, it does this:

- Among equal plans, it prefers gaps near the middle of their range.
- A valve that gets no size keeps its old shim, unless that's worn, or another valve needs it and the camshaft isn't turned between valves. The page says when one is left empty.
- A valve that's marked **empty** keeps its gap and the thickness that it was measured with, and is planned like one with a worn shim, except that nothing comes out. If it gets neither a size nor a stand-in, it's named as empty, and has no step. It has a field under "Measure again" only if the steps give it a shim or a stand-in. That table, which is printed, marks each empty valve.
- Setting or clearing that mark by hand changes no spares. A valve that's marked both worn and empty counts as empty.
- A valve whose gap, shim or range is missing or unreadable is left out of the plan, with its shim, and is listed. One that's in range, neither worn nor empty, and has no stand-in needs no shim typed, and stays as it is. Nor does one that's left alone need a shim typed.
- A gap of zero is planned as typed, with a warning unless the range starts at zero, since the valve may be held open.
- All intakes share one range, and all exhausts another. Any number of a size that's for sale can be bought.
- An entry counts once Enter is pressed or its field is left, and also when the page is printed, hidden, reloaded or closed. A list of spares counts only once it's added, and stays in its field after a reload.
- An entry that has counted for two seconds survives a crash of the browser. It comes back a moment after the page is opened again.
- **Undo goes back 200 changes at most, and ends when another tab changes the sheet or you leave the page,** as you do by reloading it or switching its language. A sheet that was replaced is then gone. The question before a sheet is replaced gives these limits, and has a button that saves the old sheet as a file and leaves the question open.
- A sheet that an earlier version saved in the browser opens with its ticks, and no valve marked empty. Ticks for steps that today's ranking doesn't give are pointed out as from an earlier plan. The first change saves the sheet in a new place, which an earlier version doesn't read.
- A tick is for one valve, the shims that come out and go in, where the new one is from, whether the old one is discarded, and any stand-in that the step borrows or returns. If the plan changes any of these, the page points the tick out as one from an earlier plan. It does the same for a gap that was measured again, once its valve is to get another shim or is no longer in the head. Either can then be forgotten.
- A click or tap on a step can end an entry, which then counts. If that changes or removes the step, nothing is ticked. A step is the same if a tick would have stayed with it, so it may get another number, or send its old shim elsewhere. **Tick all** ticks nothing if the entry changes, adds or removes any step. **Forget those ticks** forgets only those that were pointed out before the entry, and still are.
- If a valve that's to get no other shim was measured again, and its gap, shim, stand-in or empty mark in the grid then changes, the new gap is set aside like one from an earlier plan, until the entry is changed back or that gap is forgotten. The same length written another way is no change. In an older sheet, such a gap counts as measured with the entries as saved.
- Recording the work gives each ticked valve its new shim, and only a gap that was measured with that shim. A valve that's left with no shim and no stand-in, even halfway through a ring, keeps its gap and thickness, and is marked empty and not worn. If it was measured again beside its old shim, that's the gap that it keeps. Putting a shim in clears the mark. Sound shims that came out and weren't put in again become spares. It's refused if a tick or a new gap is from an earlier plan, if a tick can't have happened yet, or if a valve was measured with a new shim whose step isn't ticked.
- Clearing the gaps records the work first, and is refused whenever that is. It's also refused if a valve of the head would then be empty, and names those valves. A refusal changes nothing. An empty valve that the layout no longer has doesn't stop it, and keeps its mark but not its gap.
- In a list of spares, every thickness needs a decimal mark and a digit after it, as in "3,00", and none may begin with a comma. A count goes before its thickness, as in "3x2,55", and never reaches across a semicolon. Otherwise nothing is added, the list stays in its field, and a note names the first slip. Other fields take a whole number as millimeters.
- **A list can still be mistaken for another,** so look over the spares once you've added them:
  - Any number with decimals is a thickness in millimeters, even if it's a count, a price or inches. "2,55 3,0" adds a 2.55 and a 3.00.
  - A count with an x goes to the next thickness, if only spaces, tabs or a line break come between. "2,55 2x 2,60" adds one 2.55 and two 2.60s.
  - A comma between two digits is a decimal mark. "2,3" adds one 2.30, and not a 2.00 and a 3.00.
- It takes up to 12 cylinders of 6 valves, gaps up to 2 mm, and shims from 0.1 to 30 mm.

### Stand-ins

The box **Camshaft is turned between valves** is saved with the sheet, and printed when it's on. It's off at first and in older sheets. With it on, a wrong shim stands in wherever a valve would be empty.

- A stand-in is the thickest free shim that leaves a gap of 0.05 to 1.00 mm, ends included. A shim is free if it's a sound spare that the plan gives to no valve, or an earlier step sent it to the spares, and it isn't standing in elsewhere.
- Valves that are already empty come first. Each gets its planned shim if that's a spare, and otherwise a stand-in.
- A ring is opened at a valve that takes the stand-in, and its last step returns that to the spares. It waits for the new shims if only that work frees a stand-in.
- A worn valve with no size comes last, and gets a stand-in. A valve with no size that ends with one is still named, with a warning not to run the engine.
- Where there's no stand-in, the work is as with the box off. A note and the shopping list name the valve, and the thicknesses that would stand in.
- An empty valve that isn't planned gets no stand-in. One note, which is printed, names every such valve of the head, and says not to turn the camshaft until it has a shim. It shows even when no valve is planned.
- Stand-ins are neither moves nor purchases, and their gaps are never shown as expected gaps. The spares show which are borrowed.
- The work can be recorded after any step. A valve that then holds a stand-in keeps its gap and the thickness that it was measured with, and is neither worn nor empty. That shim is no longer a spare. Ticks that use a stand-in before it's free are refused.
- With the box on or off, later plans treat a recorded stand-in as the valve's own shim. It stops being a stand-in when a recorded step takes it out. Recording a gap that was measured with it, or clearing the gaps, makes it the valve's ordinary shim. Removing it by hand makes it a spare, and marks the valve empty.
- **While a valve holds a stand-in, its gap and shim can't be changed in the grid,** with the box on or off, and in older sheets too. Both are from before the stand-in, and the page couldn't know which shim a new gap was measured with. To change them, remove the stand-in, and type a gap with the shim that it was measured with. The valve's tile says so.

Where the ticket is silent, it does this:

- Ticking the box changes no plan in which every valve with no size already keeps its sound shim.
- A ring is opened at the valve that takes the thickest stand-in, or at the first of those. Of several empty or worn valves, the one with the most room chooses first, so that as many as possible get one.
- An empty valve that finds no stand-in at first gets one as soon as a step frees it, and gets its new shim before the other valves get theirs. It's still named as needing one, since it's empty while those earlier steps are done.
- Ticks are taken in the order of their steps. So two rings that borrow the same shim can be recorded in either order, but not with the earlier one open and the later one begun.
- The field under "Measure again" is for the shim that the valve ends with. So if a valve with no size is to get a stand-in, a gap there counts as measured with the stand-in, and is refused until that step is ticked.
- While a valve holds a stand-in, it can't be marked worn or empty: remove the stand-in first. Its verdict in the grid is of the gap that the stand-in leaves, unless the gap was measured as zero. A recorded stand-in that happens to be in range stays, and has no expected gap.
- Enter still stops at the fields of a valve with a stand-in, so that a row of gaps doesn't slip by one valve.
- An earlier version let a valve's entries be changed beside its stand-in. Such a sheet is planned by the entries as saved, whatever gap they work out to.
- A version from before stand-ins knows nothing of them, so don't open a sheet that has one there.

### Valves that are left alone

Each valve has a mark, **leave alone**, which is saved with the sheet and can be undone. It's off at first and in older sheets.

- The other valves are planned without a marked valve's shim, even if one then needs a purchase or gets no size. If that shim would fit a valve with no size, its note says so.
- No note asks for a marked valve's shim. Without a readable gap and range, the valve is listed as not planned.
- If its gap is out of range, it counts as one to fix, but not as one with no size. One note, which is printed, names all such valves.
- Its tile and its row under "Measure again" say "left alone". The row has an expected gap only if the gap is in range, and the valve can be measured again like any that stays.
- A valve that's empty or holds a stand-in can't be marked, and marking a valve empty takes the mark off.
- Recording keeps the mark. Clearing the gaps takes it off every valve, even one that the layout no longer has.
- If marking a valve changes steps that are ticked, those ticks are from an earlier plan.

**A valve with a worn shim can't be left alone,** and marking its shim worn takes the mark off. The ticket doesn't name this case, and would keep that shim in the engine, but a worn shim is never reused. To run on such a shim anyway, take off its worn mark.

Where the ticket is silent, it does this:

- The note says that a shim fits but stays in a valve that's left alone whenever such a valve's typed shim would fit, even if its gap is missing, and in place of any other cause. It doesn't say so if that shim would only have freed another that fits.
- A marked valve whose shim can't be read is treated like one with none typed, though the field still shows the slip.
- A marked valve with a gap of zero still gets the warning that it may be held open.
- Setting or clearing the mark doesn't set aside a gap that was measured again with the valve's own shim.
- A version from before this mark ignores it, and plans those valves like any other.

## What's checked, proved and tested

Three limits hold for all of this:

- **The plan covers only the planned valves:** those whose gap, shim and range can be read, and that aren't left alone. What's said below of plans, steps and stand-ins is of those valves, their shims and the spares. So an empty valve with a missing entry gets no stand-in, but only a warning about the camshaft.
- **The proofs run from the numbers that were read to the values that the page is given.** Typing, clicking, drawing and printing are only tested.
- **They don't rule out a panic,** which stops the page's work with an error.

"The box" is **Camshaft is turned between valves**.

### Checked on every call

The search for a plan isn't proved. Its answer goes through two checks, and if one failed, the page would panic rather than show that plan. It's proved that a plan which passes them (`plans.stet`, `prices.stet`):

- uses no shim twice, keeps no worn shim in a valve, and uses none that's gone from an empty valve;
- buys only sizes that are for sale, and puts every proposed gap in range;
- with the box on, lets each valve with no size keep its sound shim;
- is the best that keeps those rules, by valves served, then purchases, then valves left empty, then moves;
- leaves a valve with no size only if nothing for sale fits it, and each sound shim that fits goes to another valve or has to stay in one with no size;
- never leaves a valve with no size if it was in range with a sound shim;
- leaves a valve empty only if it was already, or its shim is worn or goes to another valve.

A valve's marks are checked whenever its entries are changed or read from a save. One that's left alone is never worn or empty and holds no stand-in, and one with a stand-in is never worn or empty.

### Proved

**What goes into the plan** (`sheets.stet`, `suppliers.stet`)

- Each planned valve goes in once, with its own gap, shim, marks and range. A recorded stand-in counts as its shim, with the gap worked out.
- So do the box, the spares, and exactly the sizes for sale that aren't struck out.
- No valve is passed over in silence. One with a missing entry is listed as not planned, unless it's in range and neither worn nor empty. One that's left alone is listed just if its gap or range can't be read.
- With the box on, the valves that are named as empty and not planned are just the head's empty valves that the plan doesn't have. With it off, none are.
- If no valve is listed as not planned and none counts as one to fix, every valve is in range. Here a stand-in counts by the gap that it leaves. The verdict on its tile isn't proved, and can be wrong in an older sheet that was saved with that valve's shim blank or unreadable (REVIEWS.md, bug 2).

**Valves that are left alone** (`sheets.stet`)

- No step opens one, takes a shim from it or sends one to it. So its shim never stands in either.
- Those that are named as out of range are just the marked valves whose gap is outside their range.
- The page works out rightly whether a marked valve's typed shim would fit a valve with no size.

**The advice and the shopping list** (`jobs.stet`, `outcomes.stet`)

- The span of thicknesses for a valve is exactly those that fit it.
- A valve's advice has the planned thickness, the gap that it gives, and where that shim is.
- Just the valves that get no size are named as such. For each, the page works out rightly whether it loses its shim, whether a spare or a planned valve's shim would fit, and whether such a shim stays in a valve with no size.
- The shopping list has one line for each size that the plan buys, with just the valves that get it, and exactly the span that fits them all.

**The steps** (`order.stet`, `instructions.stet`)

- They do all of the plan, and nothing twice.
- Each names the right valve, the shim that comes out and where it goes, and the shim that goes in and where it's from.
- None takes a shim out of an empty valve, puts one into a full valve, or puts in one that's still in another.
- A bought shim is asked for only under "Once the new shims have come".
- A tick, once made, belongs to one step. If the plan changes, it passes only to a step with the same valve, shims, source and stand-in, which discards the old shim just if the ticked one did.

**Stand-ins** (`stand_ins.stet`, `instructions.stet`, `sheets.stet`)

- With the box on, a step that would leave its valve empty puts in the thickest free shim that leaves 0.05–1.00 mm, if there's one. With it off, no step puts in a stand-in.
- A free shim is sound, isn't one that the plan gives to a valve, and isn't standing in elsewhere.
- A valve holds one stand-in at most, and the step that gives it its shim takes that one out.
- With the box on, a valve that's already empty gets a stand-in as soon as one is free, ahead of other work, unless it's to get a spare.
- With the box on, a valve is named as needing a stand-in just if a step leaves it empty, or if it's already empty, isn't to get a spare, and has no stand-in when the other work begins. The span that's given is exactly the thicknesses that would stand in.
- No entry or mark in the grid changes a valve that holds a stand-in. That the other valves still take theirs is only tested.
- Removing a stand-in by hand adds just that shim to the spares, and marks just that valve empty.

**Recording the work** (`rounds.stet`)

- It's refused in just the cases that the rules above give.
- A valve that got a shim has that one, no mark, and the gap that was measured with it, or none.
- A valve that got only a stand-in holds it, with its old gap and thickness and no mark.
- Every other valve keeps its thickness and its marks, but is marked empty and not worn if its shim came out. It keeps its gap too, unless it was to get no other shim and was measured again.
- In either of those last two cases, a stand-in becomes the valve's shim if a gap was measured again with it.
- Every gap that was measured again ends up in the grid, beside the thickness that it was measured with.
- The spares gain just the sound shims that came out. They lose just those that went in without being bought, and the stand-ins that are still in.
- Counting the head and the spares together, no sound shim is lost, and the only new ones are those that were bought.
- A valve that's left alone keeps its mark and its shim, and no other gains the mark.

**Clearing the gaps** (`rounds.stet`, `sheets.stet`)

- It's refused in just the cases that the rules above give, so it never drops a tick or the gap of an empty valve in the head.
- It leaves no gap, no stand-in and no mark to leave a valve alone, and each valve that got a shim has that one.
- The clearing itself makes each stand-in its valve's shim, and changes no other shim or spare. That nothing else changes between recording and clearing is only tested.

### Only tested

- That the search always passes its checks, on heads of up to 72 valves. It's also compared with trying every assignment on small engines.
- The choice among equal plans, how the steps are grouped and ordered, which reason is given when recording is refused, and which valves its notes name.
- That an empty valve's planned spare goes in first, where a ring is opened and whether it waits, that worn valves come last, and which spares are shown as borrowed.
- That the work can be recorded after any step, with the box on.
- That marking a valve worn or empty takes off "leave alone", that no note asks for a marked valve's shim, how many count as ones to fix, and which cause a note gives for having no size.
- That a gap which is measured again is saved with the right shim and entries. What's proved of recording relies on that.
- Reading and writing millimeters, on every length up to 30 mm, and reading a list of spares. It's proved only that a recorded thickness reads back the same, and that a blank is no number.
- That each field and checkbox changes its own part of the sheet, and all that the page draws and prints. `printout.tests` follows the English page's own words with real shims, on generated engines. The German steps are read back for the example.
- That leaving a field doesn't move the engine's fields, the grid or the spares from under a click. The sizes for sale and the plan below them can still move. The page then scrolls to keep what was pressed under the pointer, as far as it can scroll.
- That a click or tap ticks only the step that you saw, even in the middle of an entry. `ticking.tests` tries drawn entries and presses in Chromium.
- Saving, undo and files, that Undo keeps what the question before replacing a sheet promises, reading ticks and new gaps that an earlier version saved, and printing or leaving the page in the middle of an entry.
- That entries survive a crash. `test/crash.mjs` kills a real Chromium, but doesn't cut the power.
- That the Print button asks the browser to print, once (`test/print.mjs`).

No test sees the browser's own print dialog, or how the printout is split into sheets.

## The code

It's in site/src. The rules have no vars or views, and read well in this order: `lengths`, `head`, `jobs`, `costs`, `search`, `prices`, `plans`, `order`, `outcomes`, `instructions`, `stand_ins`, `sheets` and `rounds`. `saves` reads a saved sheet, `state` holds the open one, `typing` takes in a half-finished entry without losing the click that ends it, `words` has the page's text, and `app` puts the views together.

The page uses Stet's look, data table, dialog, menus, toasts, tooltips, shortcuts, file button, icons and undo. It leaves out two parts that might have fitted. The data table's `grid` is a list of rows, while the entries here have to be laid out like the head. And `zoomable` isn't needed for the map, which is readable as it is and has to print whole.
