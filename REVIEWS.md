# Reviews

## 2027-01-09, at 40bd2d5: no bug that would hurt a user

### What was tried

All of it was on the built page, in Chromium.

- **Moving lace:** 2,400 random steps with 229 moves, among hiding, Undo, Redo, Smoothing and reloads. Each move was compared with a separate model, as were the button, its message and the laps. The only difference was that a wheel twice stayed behind which the model would have moved. On the borrowed shapes, the page's largest wheel is sometimes one tooth smaller than the model's, and never larger.
- **Loops:** 123 strokes, including stars, narrow necks, thin Cs, scribbles and loops drawn twice round. None took over half a second, and the page warned wherever a shape was lost.
- **Wheels:** the suggestions, the laps and the closing of the line, on both sides of all eight shapes at three Smoothings.
- **Cards:** the margins and the 3 mm round the words, measured in the pixels of 22 cards' PNGs and SVGs. Also markup, Hebrew, Arabic, emoji, stacked accents, an input method, and typing past the limits in mid-text.
- **Saved work:** two tabs, Back, a frozen tab, a killed browser, full storage, double clicks, and closing Save while it's at work. With 16 dense passes on A4, nothing took over 2 seconds.

### One slip

README.md says that a control character in the words is set as �. Paste U+007F, U+0085 or U+009F, and it's set as it is, and shows as an empty box. The SVG still parses, so this does no harm.

### For the owner to decide

1. **On a page, the same drawing takes much smaller wheels.** On a first visit, at Smoothing 28, draw a square across 70% of the table. On Free, up to 32 teeth fit inside it. On A6 it's 24, and with a Margin of 25 it's 15. Drawing again can make it worse: on that last page, a heart takes 18 teeth, and the same heart drawn again takes 9. Nothing says that the page is the reason, and a pass with a larger wheel can't be moved to such a ring. Should a loop come out the same with a page as without?
2. **A move can lose a hand-drawn ring for good.** Draw a loop, roll a pass, borrow Oval, and move the lace. Then change the paper in a second tab. Undo is off, as it would be after a reload, and the drawn loop and its lace are nowhere. The ticket does say that a move leaves Recently cleared alone. Is that still wanted when it takes the last pass off a drawn ring?
3. **A drawn loop with no passes isn't set aside.** Keep a sheet, press Clear, draw a loop, choose A6 and type some words. Open the kept sheet, and reload. The loop and the words are gone, with no warning. The owner has settled this for words, and for a sheet with no passes, but may not have had a hard-won loop in mind.
4. **Looking at the oldest cleared sheet can lose it.** Roll and clear five sheets, and roll a sixth. Open the oldest cleared one, press Undo to go back, and reload. That one is gone. This follows the rule that a sixth pushes out the oldest, though README.md also says that opening a cleared sheet leaves it in the list.

README.md's own question, about a wheel that's too large for the new ring, is still open. The page does what README.md says there, and loses nothing.

## 2027-01-09, at 16654c5: a second look, and no bug that would hurt a user

### What was tried

This looked where the review above didn't. It was on the released page in Chromium, except for the cutting, which went through `stet eval`.

- **The screen against the sheet:** 4,182 random steps. After each, the sliders agreed with their readings, and each finished pass had the ink and laps that the list gives, closed, and lay on the table. Along the way, the sheet came back the same from reloads, from runs of Undo and Redo, and from Clear and reopening. The SVG had the table's own paths and words.
- **Touch and small screens:** five sizes from 320 × 568 to 720 × 1024, where every control can be reached. Also a second finger, a cancelled touch, turning the wheel home by hand, and restacking by finger, mouse and keyboard.
- **Keys and the mouse:** the shortcuts in sliders, selects and dialogs, with Caps Lock and on a Russian layout. Also the browser's own Undo in Words, invisible characters there, a right click in mid-stroke, and letting go outside the window.
- **Cutting:** all 24 Smoothings on 600 shaky loops, and on Frame and Oval for every page and Margin. None was refused or left without a wheel. 2,000 loops that were drawn 1.3 to 3.2 times round each kept over 70% of their area.
- **The smallest ring:** PNGs of six extreme wheels on 48 teeth, including one that draws a straight line and one that's larger than the ring.
- **The album:** 200 kept cards of 8 passes, with which loading, Keep, Clear and Album each took under a second. Also removing five sheets and putting them all back, storage that's blocked, storage that fills and is then freed, and plain HTTP.
- **Older versions:** sheets saved and kept by builds of ba116e2 and 75e3ac7 open in this one, are still Kept, and give the same SVG byte for byte.

### One slip

README.md says that Undo lasts until a reload, or until another tab changes the sheet. It also stops at 200 steps, which isn't said anywhere. Roll a pass, press Clear, and change the paper 205 times: Undo goes off before the pass is back. Few will ever meet this.

### For the owner to decide

These follow the four above, which are still open.

5. **On a phone, trying to scroll can replace a hand-drawn ring.** At 390 × 844, draw a loop, roll a pass, and scroll down to the controls. The paper stays over the top 43% of the screen. Swipe 200 pixels up it, with a bow of 10, as a thumb does. The ring becomes one of 48 teeth, and the page says only "Part of that loop was too thin to keep." Undo is then 600 pixels off the screen. The lace stays, but after a reload nothing puts its ring back on the table, so no more can be rolled on it. Should so open a stroke count as a loop, or should a pass be able to give its ring back?
6. **Moving lace there and back can undo a weave.** On the Circle, roll 26 teeth inside in Gold, and again in Sky with Shift 12. Borrow Oval, and move the lace. Both Shifts are now 0, so Sky lies exactly over Gold, and the page says only "Moved 2 passes." Borrow Circle and move it again, and they're still one line. Undo mends it, and the ticket does ask for the wrap. Should the page say when a move makes two passes alike?
