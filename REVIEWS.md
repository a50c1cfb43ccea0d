# Reviews

## 2027-01-09, at 1a00c20

Two bugs. None was found in the plans themselves.

Each case has one cylinder. Intakes are 0.15–0.20 and exhausts 0.25–0.30, and sizes 2.30 to 3.30 are for sale in steps of 0.05, with 2.45 struck out. Valves are given as gap/shim. "The box" is **Camshaft is turned between valves**.

### Bugs

**1. Ticking a step can tick another valve's step, and recording then puts the wrong shims in the grid.**

- Input: Intake 1 0.17/2.50, Exhaust 1 0.22/2.55, and a spare 2.60. Type 0.27 as Intake 1's gap, without Enter, and scroll down with the wheel. The only step shown is "1. Exhaust 1, out 2.55 to spares, in 2.50 new". Click its box, and then **Record the work**.
- Right: Exhaust 1's tick is pointed out as from an earlier plan, as it is if you tick first and type afterward, or else nothing is ticked. README.md says that a tick is for one valve and its shims, and is pointed out if the plan changes them.
- Seen: the click ticks "1. Intake 1, out 2.50 for Exhaust 1, in 2.60 from spares", which wasn't on the page when the button went down. There's no note. Recording gives Intake 1 a 2.60 that it never got and drops its gap, leaves the 2.55 in Exhaust 1, and makes the spares one 2.50. **Tick all** likewise ticks both steps of the new plan.

**2. A valve with a stand-in can be called "In range" when it's far out.** This one is minor, since the valve is also listed as not planned.

- Input: the box is on, with Intake 1 0.17/2.50 marked empty, Exhaust 1 0.27/2.80, and a spare 2.00. Tick step 1, and record. Intake 1 holds the stand-in 2.00, which leaves 0.67, and says "Too loose". Now blank its shim, or mistype it as "2.5o".
- Right: not "In range". README.md says that its verdict is of the gap that the stand-in leaves, and that gap can no longer be worked out.
- Seen: the tile says "In range", and the totals say "0 to fix".

### For the owner to decide

These follow README.md, or it's silent on them, but they could hurt. The worst come first.

1. **A gap that's measured with a stand-in and typed into the grid buys the wrong shim.** Record the stand-in as in bug 2, and type the valve's true gap, 0.67. It's taken as measured with the 2.50 that's gone, so the plan buys a 3.00 in place of a 2.50, with no note. That would hold the valve open. While a new shim is planned, the field under "Measure again" isn't for the stand-in either.
2. **An empty valve with a missing entry gets no warning about the camshaft.** The box is on, with Intake 1 marked empty and its gap blank, Exhaust 1 0.22/2.55, and spares 2.30 and 2.50. The steps go straight to Exhaust 1. Intake 1 is listed as not planned and shown as empty, but nothing says not to turn the camshaft. A valve that's found empty has no gap to type.
3. **"Don't run the engine" is said only of a stand-in in a valve with no size.** In bug 2, with the stand-in recorded and the 2.50 on order, there's no note at all. Clearing the gaps also takes the warning from a valve with no size, and the word "stand-in" from its tile.
4. **Taking off "empty" by hand can count one shim twice.** Intake 1 is 0.17/2.50 and marked empty, its 2.50 is the only spare, and Exhaust 1 is 0.22/2.55. Put the shim back, and take off the mark. Intake 1 keeps the 2.50, and Exhaust 1 gets it too, "from spares", with nothing to buy.
5. **A count after its thickness can go to the next one, even across a semicolon.** The spares "2,55 2x; 2,60" are added as one 2.55 and two 2.60s. "2,55 x 2" is refused.
6. **"Nothing on hand or for sale fits" overlooks valves that aren't planned.** Intake 1 has a 2.50 and no gap, Exhaust 1 is 0.22/2.55, and nothing below 2.60 is for sale. The note says that of Exhaust 1, though the 2.50 fits.
7. **Marking a shim worn takes off "leave alone", with no note,** and the plan then opens that valve. The ticket doesn't name this case.

### What was tried

All of it was on the release build, in Chromium.

- 1,040 drawn engines, 91 of them with 72 valves, with worn, empty and marked valves, stand-ins, and the box on and off. A separate model followed the page's steps shim by shim, and compared the totals, the notes and the number to buy. It found the best plan by itself for the 949 small ones. On 674, the work was recorded after a drawn step, and the grid and the spares compared. Nothing differed.
- Odd spellings of lengths and of lists of spares, a gap of zero, and clicks and taps in the middle of an entry.
- Recording twice, Undo and Ctrl+Z, replacing a sheet and getting it back, and files that were cut short, empty, of another kind or opened twice.
- Two tabs in two languages, the Back button, and killing the browser with two tabs open and after an Undo.
- The largest head with 400 sizes and up to 2,000 spares, where an entry took 0.1 to 0.2 s. Nothing was cut off on the four sheets that were looked at, of its six in German on A4.

## 2027-01-09, second review, at cc97a64

Two more bugs, and again none in the plans. The code hasn't changed since the review above, so its findings still stand, and the numbers go on from there. The cases have its settings, unless they name the example.

### Bugs

**3. A replaced sheet can be lost for good, though the page said that Undo would bring it back.**

- Input: type Intake 1 0.17/2.50 and Exhaust 1 0.22/2.55, and open the page in a second tab too. In the first, choose **Start a new sheet**. It says "Undo can bring it back until you leave the page." Press **Replace**. In the second tab, type one gap. Then try Undo in both.
- Right: the old sheet can be brought back, since neither page was left, or else the question doesn't promise that. README.md gives no limit on Undo.
- Seen: Undo is disabled in the first tab, with no note. In the second it goes back only to the blank sheet. The old gaps and shims are gone.
- It also happens in one tab: after 199 more entries Undo still reaches the old sheet, and after 200 it doesn't. Typing in, ticking and measuring again a head of 48 valves takes about that many.

**4. On A5 paper, the shopping list is printed over the swap order, and "Measure again" is cut off.** This one is minor, since it wasn't seen on A4.

- Input: the example on the German page, printed upright on A5, with the default margins and scale.
- Right: each step can be read and ticked, and the cells for measuring again are whole. SPEC.md asks for both on paper, and README.md names no paper size.
- Seen: the list hides the boxes of steps 4 and 5. The cells under "Gemessen" lose their right end, and the column "Befund" is missing. Now turn the box on, mark Auslass 6 empty, and make its shim 2,00. The list gains a stand-in, and hides those steps' numbers and the start of their valves' names too, so they read "nlass 2" and "slass 1".

### For the owner to decide

These follow README.md, or it's silent on them, but they could hurt. The worst come first.

8. **Recording takes a gap that can't be read, and drops the good one.** Intake 1 is 0.17/2.50. Under "Measure again", type "18" for 0.18. The row says "Can't read it", but **Record the work** isn't refused, and the grid then has "18" in place of 0.17. If the valve has no size and holds the stand-in 2.00, typing "67" makes it 67/2.00. That loses both numbers that gave its size, and the warning not to run the engine. The valve is listed as not planned, and Undo is the only way back.
9. **Counts in a pasted list become shims.** Paste two columns of a spreadsheet, with the rows "2,55 | 3" and "2,60 | 2". The spares become 2.00, 2.55, 2.60 and 3.00, with no note. Exhaust 1, at 0.32/2.95, then gets the 3.00 that doesn't exist, with nothing to buy.
10. **A double click on a spare's × removes the next spare too.** The spares are 2.40 and 2.50, with Intake 1 0.17/2.50 and Exhaust 1 0.22/2.55. Double-click the × of the 2.40. Both go, and the plan buys a 2.50.
11. **The printout doesn't say that the sizes for sale can't be read.** With those two valves and no spares, mistype the step as "0,05,". The plan says of Exhaust 1 that "none is for sale". The note that gives the reason is only on the screen, beside the sizes.
12. **A click on a size is lost if it ends an entry that moves the sizes.** With those valves, type 2.00 as the thinnest, without Enter, and click 2.50. Nothing is struck out, and the plan still buys a 2.50.
13. **A tick for a valve that the layout no longer has is named after another valve.** With two intakes, tick a step for Intake 1b, and then choose one intake per cylinder. The note says "since you ticked off Intake 1", which is now the name of 1a.

### What was tried

All of it was on the release build, in Chromium.

- 1,611 drawn engines that were recorded just before "Once the new shims have come". None was refused, and no shopping list changed, so shims that are on order stay the right ones.
- 1,094 drawn engines at the limits, with shims of 0.1 to 30 mm, ranges from a single value to 2 mm wide, many ties, and up to 72 valves, 300 spares and 400 sizes. None panicked, every expected gap was in range, and each could be recorded and then had no steps left. The slowest opened in 0.5 s.
- 151 runs of 18 random clicks, entries and keys, with Ctrl+Z, Ctrl+Y and Escape in the middle of entries. After each, the page showed the same sheet and plan as after a reload.
- Five sheets, one with a ring of 48 valves, printed to PDF on A4 both ways up, on Letter and on A5, from a phone-sized window in dark mode. The text of every step was in each PDF, and a few were looked at. Also printing in the middle of an entry, and with the menu open.
- Storage that's full or blocked, where the page says that it can't save. A frozen tab, and the Back button with and without the browser's page cache, after the sheet had changed elsewhere.
- Seven layouts at nine widths, in both languages. No mark's label sets another mark. At 320 px the page is up to 43 px too wide.
- Four browser locales, hosting in a subfolder, saving under odd names, a file with a byte order mark, and double clicks on recording and on forgetting ticks. Saving a sheet with a name of 300 letters gave no file.
