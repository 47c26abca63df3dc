# Reviews

## 2027-01-09, at 40bd2d5: no bug that would hurt a user

### What was tried

All of it was on the built page, in Chromium.

- **Moving lace:** 2,400 random steps with 229 moves, among hiding, Undo, Redo, Smoothing and reloads. Each move was compared with a separate model, as were the button, its message and the laps. The only difference was that a wheel twice stayed behind which the model would have moved. On the borrowed shapes, the page's largest wheel is sometimes one tooth smaller than the model's, and never larger.
- **Loops:** 123 strokes, including stars, narrow necks, thin Cs, scribbles and loops drawn twice round. None took over half a second, and the page warned wherever a shape was lost.
- **Wheels:** the suggestions, the laps and the closing of the line, on both sides of all eight shapes at three Smoothings.
- **Cards:** the margins and the 3 mm round the words, measured in the pixels of 22 cards' PNGs and SVGs. Also markup, Hebrew, Arabic, emoji, stacked accents, an input method, and typing past the limits in mid-text.
- **Saved work:** two tabs, Back, a frozen tab, a killed browser, full storage, double clicks, and closing Save while it's at work. With 16 dense passes on A4, nothing took over 2 seconds.

### One slip

README.md says that a control character in the words is set as �. Paste U+007F, U+0085 or U+009F, and it's set as it is, and shows as an empty box. The SVG still parses, so this does no harm.

### For the owner to decide

1. **On a page, the same drawing takes much smaller wheels.** On a first visit, at Smoothing 28, draw a square across 70% of the table. On Free, up to 32 teeth fit inside it. On A6 it's 24, and with a Margin of 25 it's 15. Drawing again can make it worse: on that last page, a heart takes 18 teeth, and the same heart drawn again takes 9. Nothing says that the page is the reason, and a pass with a larger wheel can't be moved to such a ring. Should a loop come out the same with a page as without?
2. **A move can lose a hand-drawn ring for good.** Draw a loop, roll a pass, borrow Oval, and move the lace. Then change the paper in a second tab. Undo is off, as it would be after a reload, and the drawn loop and its lace are nowhere. The ticket does say that a move leaves Recently cleared alone. Is that still wanted when it takes the last pass off a drawn ring?
3. **A drawn loop with no passes isn't set aside.** Keep a sheet, press Clear, draw a loop, choose A6 and type some words. Open the kept sheet, and reload. The loop and the words are gone, with no warning. The owner has settled this for words, and for a sheet with no passes, but may not have had a hard-won loop in mind.
4. **Looking at the oldest cleared sheet can lose it.** Roll and clear five sheets, and roll a sixth. Open the oldest cleared one, press Undo to go back, and reload. That one is gone. This follows the rule that a sixth pushes out the oldest, though README.md also says that opening a cleared sheet leaves it in the list.

README.md's own question, about a wheel that's too large for the new ring, is still open. The page does what README.md says there, and loses nothing.
