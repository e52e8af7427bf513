# Reviews

## 2027-01-09, of b157474

### What I tried

I played the built page in headless Chromium, by mouse, touch and keyboard. There was no other browser. These turned up nothing:

- 1,800 random steps against a model of my own: strokes, crosses, Fill in, hints, Start over, Undo, Redo and changes of show, on three days and three late shows. After each I compared the paint, Undo and Redo, the saved text and, on the days, every count in the shots' descriptions.
- Every hint of Monday, Tuesday and late show 1324, and then On air, for being in view, in eight windows from 640 by 360 up, with and without "Not saved".
- Storage that's really full, blocked, or cleared by another tab, a killed browser, Back, and a save with 9,999 paintings.
- Keys and the mouse held as On air opens, shortcuts in the dialogs, and double clicks on Hint.

### Bugs, worst first

I found no wrong pixel, count or hint. Undo takes back the changes in 1 to 3, but only until a reload. Cells are the forecaster's unless another layer is named.

**1. Start over wipes a show that isn't on the screen, even when the button is disabled.**
- Input: open late show 12 and paint a few cells. Enter the number 1, where nothing is painted and Start over is disabled. Type 12 without Enter, so that show 1 is still on the screen, and click Start over.
- Right: show 12 keeps its painting. A disabled button shouldn't act, and the player hasn't seen what it would wipe. A press on Undo or Redo there only enters the number.
- Seen: show 12 opens already wiped, as if it had never been played, and that's saved.
- If the show on the screen is painted too, a click or a tap wipes the typed one and leaves that one alone. Fill in likewise fills in the typed show.

**2. A mouse click on a layer paints a show that isn't on the screen.**
- Input: on late show 12, paint row 3, columns 1 and 2 red, undo once, and pick the green brush. Enter the number 1. Press 2 for the blue brush, which makes the field read 12, as it still has the focus. Click row 3, column 1 of show 1, which is still on the screen.
- Right: show 12 keeps its paint and its step to redo. README.md says that a touch on a layer enters the number "and paints nothing", and a finger does just that.
- Seen: show 12 opens with its red cell painted green, and that's saved. Its step to redo is gone for good. Typing another number on purpose does the same.

**3. A double click on a dialog's button paints the cell behind it.**
- Input: in a window of 1920 by 1080, paint row 4, column 1 of Wednesday's map blue. Pick green, solve Tuesday, and double click Next show in On air.
- Right: Wednesday opens as it was left. The ticket says that choosing a show changes no painting, and the page already guards against this for Hint.
- Seen: the blue cell is green, and still is after a reload.
- On a first visit on a touch screen of 390 by 664, a double tap on Start painting paints Monday's row 1, column 3. Which cell is hit, if any, depends on the window.

**4. The keys for Undo don't work after a number is entered with a leading zero.**
- Input: paint a cell of late show 1. Enter 2, and then 01 or 0001. Press Z, and then Ctrl+Z.
- Right: the cell is wiped. README.md says that these keys work in the number "once it's been entered".
- Seen: show 1 opens, but Z does nothing. Ctrl+Z puts 2 back in the field, and a click on Undo then opens show 2, with the cell still painted.

**5. A reload can open a show that wasn't the last one chosen.**
- Input: with two tabs on Monday, choose Tuesday in the second. In the first, click Mon, paint a cell and reload.
- Right: Monday opens. README.md says "the show that was last chosen in any tab".
- Seen: Tuesday opens. Nothing is lost.
- After a killed browser, the page also opened on Monday when Sunday had been chosen three seconds before. Sunday's painting was kept.

### For the owner to decide

README.md names each of these. I tried them, and each can cost a player work.

- **Should a tab that's warning be able to save again?** Once another tab so much as chooses a show, it never does, though storage has room. The only way out is a reload, which lost both of my cells. The warning did show throughout.
- **Should one bad entry cost the whole save?** An entry for late show 0 took a solved Monday and its tick with it. The page says so and keeps the text, but a player can't get it back.
- **Should a painting of the wrong size go with no message?** Its show starts afresh, and keeps its tick.
- **Should Start over ask first, or its step be saved?** After a reload the painting is gone for good. So it is after one move on the open show in another tab, even if that move is undone.
