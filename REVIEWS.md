# Reviews

Bugs 1 to 4 and 6 to 8 below have been fixed. README.md gives 5 and 9 as limits, and the owner has settled every question with no change.

## 2027-01-09, of b157474

### What I tried

I played the built page in headless Chromium, by mouse, touch and keyboard. There was no other browser. These turned up nothing:

- 1,800 random steps against a model of my own: strokes, crosses, Fill in, hints, Start over, Undo, Redo and changes of show, on three days and three late shows. After each I compared the paint, Undo and Redo, the saved text and, on the days, every count in the shots' descriptions.
- Every hint of Monday, Tuesday and late show 1324, and then On air, for being in view, in eight windows from 640 by 360 up, with and without "Not saved".
- Storage that's really full, blocked, or cleared by another tab, a killed browser, Back, and a save with 9,999 paintings.
- Keys and the mouse held as On air opens, shortcuts in the dialogs, and double clicks on Hint.

### Bugs, worst first

I found no wrong pixel, count or hint. Undo takes back the changes in 1 to 3, but only until a reload. Cells are the forecaster's unless another layer is named.

**1. Start over wipes a show that isn't on the screen, even when the button is disabled.**
- Input: open late show 12 and paint a few cells. Enter the number 1, where nothing is painted and Start over is disabled. Type 12 without Enter, so that show 1 is still on the screen, and click Start over.
- Right: show 12 keeps its painting. A disabled button shouldn't act, and the player hasn't seen what it would wipe. A press on Undo or Redo there only enters the number.
- Seen: show 12 opens already wiped, as if it had never been played, and that's saved.
- If the show on the screen is painted too, a click or a tap wipes the typed one and leaves that one alone. Fill in likewise fills in the typed show.

**2. A mouse click on a layer paints a show that isn't on the screen.**
- Input: on late show 12, paint row 3, columns 1 and 2 red, undo once, and pick the green brush. Enter the number 1. Press 2 for the blue brush, which makes the field read 12, as it still has the focus. Click row 3, column 1 of show 1, which is still on the screen.
- Right: show 12 keeps its paint and its step to redo. README.md says that a touch on a layer enters the number "and paints nothing", and a finger does just that.
- Seen: show 12 opens with its red cell painted green, and that's saved. Its step to redo is gone for good. Typing another number on purpose does the same.

**3. A double click on a dialog's button paints the cell behind it.**
- Input: in a window of 1920 by 1080, paint row 4, column 1 of Wednesday's map blue. Pick green, solve Tuesday, and double click Next show in On air.
- Right: Wednesday opens as it was left. The ticket says that choosing a show changes no painting, and the page already guards against this for Hint.
- Seen: the blue cell is green, and still is after a reload.
- On a first visit on a touch screen of 390 by 664, a double tap on Start painting paints Monday's row 1, column 3. Which cell is hit, if any, depends on the window.

**4. The keys for Undo don't work after a number is entered with a leading zero.**
- Input: paint a cell of late show 1. Enter 2, and then 01 or 0001. Press Z, and then Ctrl+Z.
- Right: the cell is wiped. README.md says that these keys work in the number "once it's been entered".
- Seen: show 1 opens, but Z does nothing. Ctrl+Z puts 2 back in the field, and a click on Undo then opens show 2, with the cell still painted.

**5. A reload can open a show that wasn't the last one chosen.**
- Input: with two tabs on Monday, choose Tuesday in the second. In the first, click Mon, paint a cell and reload.
- Right: Monday opens. README.md says "the show that was last chosen in any tab".
- Seen: Tuesday opens. Nothing is lost.
- After a killed browser, the page also opened on Monday when Sunday had been chosen three seconds before. Sunday's painting was kept.

### For the owner to decide

README.md names each of these. I tried them, and each can cost a player work.

- **Should a tab that's warning be able to save again?** Once another tab so much as chooses a show, it never does, though storage has room. The only way out is a reload, which lost both of my cells. The warning did show throughout.
- **Should one bad entry cost the whole save?** An entry for late show 0 took a solved Monday and its tick with it. The page says so and keeps the text, but a player can't get it back.
- **Should a painting of the wrong size go with no message?** Its show starts afresh, and keeps its tick.
- **Should Start over ask first, or its step be saved?** After a reload the painting is gone for good. So it is after one move on the open show in another tab, even if that move is undone.

## 2027-01-09, second review, of c0fd721

The code is as it was for the review above, whose bugs and questions all still stand.

### What I tried

I played the built page in headless Chromium, where that review hadn't: fast drags, the moments after a crash, and controls that move when they're pressed. There was no other browser, and touch was emulated. These turned up nothing:

- Thirty late shows solved by hints. All their counts, and the cells that no shot reveals, matched a model of my own. Next show went on to the right number, and from 9999 to 1.
- Numbers that aren't a show's, such as 0, 10000, 1.5 and nothing at all. Caps Lock, the number pad, and the keys after the focused button is disabled or goes.
- Monday's hints for being in view, with the browser's font at 16, 20 and 24 pixels in five windows. High contrast colors.
- A kill a twentieth of a second after a move, a reload straight after one, and five unreadable saves in a row.

### Bugs, worst first

I found no wrong count or hint. The numbers go on from those above, and cells are the forecaster's.

**6. After a killed browser, a quick first press loses the last moves for good.**
- Input: paint two of Monday's cells, wait eight seconds, and solve it. Kill the browser three seconds later. Open the page, and click Tue as soon as it shows.
- Right: Monday is solved and has its tick, as it is if nothing is pressed. README.md says "Saves outlast a browser that's killed", and that choosing a show changes no painting or tick.
- Seen: Monday is back to two cells and has no tick. There's no message, and a reload brings nothing back.
- If the browser was killed in the first visit, the help opens again, and a quick Enter on Start painting loses all the paint.
- The press has to come before the saved painting appears. That took about a tenth of a second here, and half a second with the processor slowed six times, as for a cheap phone.

**7. Two clicks on Undo can paint a cell, and lose the step to redo.**
- Input: in a window of 1280 by 600, paint Monday's row 1, columns 1 and 3 green. Press Hint, and scroll up to the counts, so that the hint and the buttons stay at the window's foot. Click Undo twice, without moving the mouse.
- Right: both cells are wiped, as they are without the scroll, and Redo brings them back.
- Seen: the first click undoes, and the buttons jump away. The second paints row 3, column 1 green, which is saved, and Redo is disabled. So it is at 1024 and 1366 by 600.
- A hint's own button does the like. On a touch screen of 390 by 664, press Hint on a fresh Monday, scroll to the top and double tap Paint it. Row 2, column 1 is painted green too, which is wrong.
- So does Next, under a solved Monday at 640 by 360. A double tap paints Tuesday's row 4, column 2. These are like bug 3, but there's no dialog.

**8. A fast drag misses a cell that it crosses, and can paint one that it doesn't.**
- Input: on Sunday at 1366 by 657, where a cell is 30 pixels wide, press in the middle of row 1, column 1. Drag right until the pointer has left the layer, at 40 pixels a frame, which is the whole row in a twelfth of a second.
- Right: all seven cells are painted, as at 30 pixels a frame. README.md says that a pencil stroke marks "every blank cell that it passes", and a test says that a drag paints every cell that it crosses.
- Seen: column 7 stays blank. The pencil misses it too, and so does a finger at 60 pixels a frame on a screen of 390 by 664. Whether it's missed depends on where the last frame falls.
- In the same window, paint row 2, column 2 green. With red, go in one frame from 15, 6 to 75, 33, in pixels from the layer's top left. That line crosses row 1, columns 1 to 3, and row 2, column 3. Yet the green cell turns red, and row 1, columns 2 and 3 stay blank.

**9. All eight pictures go blank when the browser's graphics restart.**
- Input: with the 2D canvas accelerated, open Wednesday and crash the graphics process. I used SwiftShader and the DevTools command `Browser.crashGpuProcess`. A player would meet it when a graphics driver resets.
- Right: the shots, layers and side view are drawn again once the browser has restored the canvases.
- Seen: they were still empty 15 seconds later, and after a brush was picked. Moving the mouse to another cell brings them back. On a touch screen a tap on the empty layer does, but that's also how a cell is painted. Nothing is lost.

### For the owner to decide

- **Should a pinch on a layer paint?** A pinch to zoom in on Sunday's small cells painted four of them, and didn't zoom. A swipe to scroll likewise paints, if it starts on the large layer. Undo takes them back.
- **Should Monday's advice say that it holds only for the forecaster?** "A cell can only take a color if its row and its column still have that color lit, in all three shots that show it" stays up once the forecaster is done. The desk's row 3 is yellow, yet the shot without blue has no yellow in that row.
