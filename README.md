# The Vanishing Forecaster

A logic puzzle on a 2D canvas. A forecaster, a desk and a weather map stand one behind another, as three grids of four colors. Four test shots each make one color see-through, and count what's left along every row and column. Paint the layers until all the counts are met, and the show goes on air.

There's a week of hand-drawn shows, from 3 by 3 to 7 by 7, and then 9,999 numbered late shows. Paintings and crosses are saved in the browser.

    stet run --watch    # serves it at http://127.0.0.1:8080
    stet prove          # proves the claims
    stet test           # needs Node 22.15 or later, and Chromium
    stet test --scripts # also runs test/, which needs Python 3.10 or later
    stet release        # writes the site to site/dist

It's written in Stet, whose pages are experimental. It has been tried only in Chromium.

## Playing

Pick a brush and click or drag on a layer. The right button wipes. A count is lit while its line needs more of that color, goes out when it's met, and turns white when it's overrun. If lines that are already full rule out three colors for a cell, it has the fourth. Hint finds such a cell, and gives the three reasons.

Keys 1 to 5 choose a brush, P switches the pencil, F fills in, Z and Y undo and redo, and H gives a hint. Tab to a layer to move with the arrows, paint with Space and wipe with Delete. Each color also has a symbol.

## The pencil

- **While the pencil is on, a color's brush crosses that color out,** and paints nothing. It starts off, stays as it is from show to show, and isn't saved.
- **Only blank cells take crosses,** up to all four. A crossed-out color can still be painted. Paint hides a cell's crosses, and wiping it brings them back.
- **The first blank cell that a stroke meets decides it.** If the color is crossed out there, the stroke removes that cross from every blank cell that it passes, and otherwise adds it. A held key counts once, and that goes for switching the pencil too. Switching it in the middle of a stroke ends the stroke.
- **The eraser, the right button and Delete** clear a blank cell's crosses while the pencil is on, and wipe only paint while it's off.
- **A cross is its color's symbol, struck through,** in its own corner: green and blue above, red and yellow below. Only the layers show crosses, and a screen reader is told those of the cursor's cell.
- **Fill in paints every blank cell that has exactly three crosses** the fourth color, on all three layers. It goes by the crosses alone, right or wrong, and leaves them under the paint. It's disabled when there's no such cell.
- **A hint points out wrong paint first, and then a blank cell whose true color is crossed out,** from the front layer to the back and in reading order. "Clear it" removes all of that cell's crosses. Any other hint is what it would be with no crosses. A hint goes when a cross changes, and its button does the same with the pencil on or off.
- **Crosses are undone, started over and saved with the painting,** hidden ones included. A pencil stroke or a Fill in is one step, and the rules below on unsaved moves and on two tabs cover crosses as they do paint.
- **Saved crosses that don't fit their show are dropped,** with no message, and the painting is kept. If they aren't a grid of the right size, all of that show's go, and a cross on a given cell goes alone. Earlier saves have no crosses, and an earlier version of the page drops them all when it saves.

## Undo and Redo

- **Each show keeps its own steps,** however many shows are visited, and a new move drops the steps to redo of its own show alone. A show keeps its last 1,000. They aren't saved, so a reload forgets them all.
- **Undo and Redo change only the show that's open.** Choosing a show isn't a step, and changes no painting, cross or tick. The hint and the cursor go when a show is left.
- **Once anything is entered in a late show's number, the field gives the open show's,** with no leading zero. What isn't a show's number opens nothing, and a notice says why.
- **The keys for Undo and Redo work in a late show's number** once it's been entered, though no other shortcut does. Until then, Ctrl+Z takes back the typing.
- **Coming back to a solved show doesn't open On air,** but a Redo that solves it does.
- **A show's steps go if another tab changes it,** since Undo would wipe out that tab's work. A show that isn't open keeps them if its paint and crosses are just as they were left when it's opened again.

## Presses

- **A press changes only the show that was on the screen when it went down.** A button or a key that's still held when another show opens makes no move there.
- **While a late show's number waits to be entered, a click or a tap only enters it,** if it's on a layer, Undo, Redo, Start over, Fill in or a hint's button. That's so even if what's typed isn't a show's number. Hint makes no move, so it enters the number and hints at that show.
- **The second half of a double click paints nothing.** A press on a layer changes nothing if it's within half a second and 30 pixels of a press on any button, or of one that closed a dialog. A brush is a button too, so it paints at once anywhere but that close to where it was picked. Quick presses on a button that stays put all count.

## Strokes

- **A stroke takes just the cells of its own layer that lie along the straight line from each place of the pointer to the next,** in order, so a fast drag takes the same cells as a slow one. That includes its way out of the layer and back in, and goes for paint, the eraser and the pencil.
- **It takes no cell that it meets only at a corner,** except the one that's pressed. An edge belongs to the cell below it, or to its right.
- **It ends at the cell that solves the show.**

## Where the brief left room

- **A shot reveals a cell** if any other color there would change it. So the map is given wherever the forecaster and the desk differ. The desk is given where no shot can tell a see-through desk from one that matches the map. A black pixel reveals all three of its cells, so those are left to the player.
- **A puzzle may give extra cells,** so that it needs no guess. It's made by solving it as Hint would, and giving a cell each time that gets stuck. A later cell can make an earlier one needless, so these aren't the fewest that would do, and needn't be: late show 2 gives nine, and can be finished without four of them. Friday gives one and Sunday five. The late shows give 2.4 on average, about a fifth of them give none, and number 1324 gives the most, 15.
- **A show's puzzle never changes,** since paintings and ticks are saved by its day or number. It's the same for everyone, and from one version to the next.
- **A pixel that depends on a blank cell** is drawn as static, and isn't counted.
- **A hint comes into view when it's asked for.** The page scrolls until its words, its button and its cell all show, with none covering another, in any window of at least 360 by 640 or 640 by 360. The words then stay at the window's foot while the player scrolls up to the counts.
- **A solved show is locked** until it's undone or started over. Starting over keeps its tick in the schedule.
- **On air opens with its whole picture in view,** in any window of at least 360 by 640 or 640 by 360.
- **A key that went down before On air opened does nothing there,** whether it repeats or is let go.
- **Start over takes one click,** and Undo is the way back, even after a look at another show. That ends with a reload, or when another tab changes the show.
- **A reload opens the show that was last chosen** in any tab, but for the case under Limits.
- **A move on an out-of-date painting is dropped.** If another tab has painted the show unnoticed, this tab shows that painting instead.
- **Saves outlast a browser that's killed.** What earlier versions saved is carried over, and left as it was, so going back to one of those would show the paintings from before the upgrade.
- **The game shows only once the latest save is back,** so no press can come too early. If that takes over a second, the page says that it's looking for the paintings.
- **A tab warns for as long as its last save has failed,** in a strip along the window's foot that starts "Not saved". It can't be dismissed, shows over the dialogs too, and has room left for it at the page's end. Play goes on, and the next save that works keeps every move and ends the warning. Choosing a show is a save too, so it can start or end the warning.
- **No tab saves over a painting that it hasn't seen.** So if another tab saves while this one is warning, this one saves nothing more, and goes on warning until it's reloaded.
- **A save that can't be read isn't rescued,** even if only one entry is at fault. Its text is kept, and the page says that the earlier paintings couldn't be read, in a message that stays until it's dismissed. If a save can be read but one of its paintings isn't a grid of the right size, just that show starts afresh, with no message.
- **The page ships no font,** so the digits are in the machine's.

## Limits

- **A killed browser's last moves come back from IndexedDB.** A move made a few milliseconds before the kill may not have reached it. If it refuses to open, or hasn't answered in about 40 seconds, the game goes on from the browser's older copy, and the next save makes that final.
- **A reload can open a show that wasn't the last one chosen.** Choosing the show that's already open isn't saved, so if another tab has chosen a different one, a reload opens that. Nothing is lost.
- **The pictures go blank if the browser's graphics restart,** as when a driver resets. They come back when the cursor moves to another cell, or with a reload. Nothing is lost.
- **A pinch or a swipe that starts on a layer paints,** and doesn't zoom or scroll. Undo takes the paint back.
- **A digit appended to a late show's number after an entry like "12." is refused with a notice,** until the number is typed afresh.

## What's proved

These hold for every scene of every size. Making a puzzle and finding a hint are proved to end without a panic, and the rest holds whenever the code returns. The claims are in site/src: in rules/, progress.stet and shelf.stet, with a few on the handlers in app.stet and session.stet.

- Each pixel shows the frontmost color that hasn't been removed, or black if none is left. Painting a blank cell never changes a pixel that's already showing.
- Every count is exactly the number of such pixels in that line of the hidden layers. It's called met just when the painting shows that many, and overrun just when it shows more, which can't happen while every painted cell is right.
- Any cell that no shot could reveal is given, in its true color. Neither painting nor a saved game can change a given cell.
- An extra cell is given only if, with no extras, a player could get stuck while it's still blank. How many are given is only tested.
- The hidden layers are the only way to keep the given cells and meet all the counts. The game is solved just when every cell is right.
- Nobody has to guess. Until the show is solved, if all the paint is right, there's a blank cell for which counts that are already met rule out three colors.
- A pencil stroke changes no paint, so it changes no pixel, no count, and not whether the show is solved. A stroke of paint changes no cross, and a given cell never has one.
- The first blank cell that a pencil stroke meets decides it. It then adds, or removes, that cross on every blank cell that it passes, and changes no other. The pencil's eraser clears just the blank cells that it passes. Which cells a drag passes, and that it sticks to its decision as the pointer moves on, are only tested.
- Fill in paints just the blank cells that have exactly three crosses, each the fourth color, and is offered just when there is one. It changes no paint or cross that's there, and a cell whose true color isn't crossed out can only get that color.
- There's a hint until the game is solved. It wipes a wrong cell if there is one, or else clears a blank cell whose true color is crossed out, and otherwise paints a blank cell its true color. Which cell comes first is only tested.
- Following the hints solves the show, whatever is painted or crossed out.
- A hint to paint has one reason against each of the other three colors. Each names a count on the cell's row or column that's exactly met, and that this color would add to.
- A move goes into the save just when the save still has the painting and crosses that it was made on. Otherwise the save is left alone. A painting comes back from the save with every cell and every cross as it was left, under paint too.
- Putting a painting in the save leaves every other show's as it was. It loses no tick, and adds one only to that show, and only if it's solved.
- Choosing a show changes no painting, cross or tick. Two parts of that are proved: opening a show makes no move, and noting the choice in the save changes none of those. That it does nothing else to them is only tested.
- Undo and Redo change only the show that's open. What's proved is that every move, theirs included, is saved under the open show. That they leave the same show open, and what each step undoes, are only tested.
- A show's steps to undo and redo can be put away, and come back unchanged if its paint and crosses are as they were left. Otherwise it gets none. Other shows' steps aren't touched. That the page puts them away and takes them out as it changes shows is only tested.

The proofs stop there. They don't cover the shows' own scenes, the pictures and sentences on the screen, or writing the save to the browser's storage and reading it back. Nor do they cover what a click or a key sets off. The rules on choosing a show and on Undo and Redo rest on Stet's experimental model of a page.

The compiler also keeps the answer out of sight: no code outside rules/ and shows/ can read the hidden layers' fields. A view could still work them out, by asking for one hint after another.

## What's only tested

- That no show's puzzle changes, and how many extra cells it gives. All 9,999 late shows and the week's seven are compared with recorded fingerprints. That's done in native code and in JavaScript, and two late shows' given cells are also checked in the browser.
- That the pictures are right. Each is a list of shapes. On random games, the shots' numbers, colors and symbols are compared with a plain count of the hidden layers and the painting, and the layers' with the painting.
- That each cross is drawn in its own corner with its symbol, and in no shot. Monday's are also read back from the canvas. That they're readable on a phone was judged by eye.
- That crosses change no hint to wipe or to paint, and that cells to clear come front to back and in reading order.
- That the shapes reach the screen. Page tests read pixels back from the canvases: all 56 digits of one of Sunday's shots, some of Monday's, every lane's symbol, and every cell of Monday's side view, which has to show the painting and not the answer. The digits are in the machine's font, and the tests can read DejaVu Sans and Liberation Sans, but misread the serif and monospaced fonts that were tried. The symbols on cells and pixels are checked only as shapes.
- That a hint is in view: all of Monday's in the tightest windows, and all three kinds on each day and one late show in windows of drawn sizes. That On air's picture is, with the longest title and the longest forecast, in the tightest windows and in drawn ones.
- The wording of hints and of the canvases' descriptions, on examples.
- That paintings and ticks come back from the browser's storage: after a reload, after the browser is killed, however soon something is pressed, and as earlier versions saved them. That the page says so when they can't be read. That crosses come back after a reload, and are dropped if they don't fit.
- That every move on the screen is saved or warned of, in drawn sessions of two tabs whose storage fills and empties, and that the warning stays in view.
- That Undo and Redo go on from where each show was left, by button and by key, for every kind of step, and in drawn sessions against a plain model. That they never take back another tab's work.
- That a press changes no show that it didn't go down on: on each layer and each button that makes a move while a number waits, and with a button or a key held. That a press on a layer changes nothing if it repeats one on a button, for each kind of button.
- That the number's field gives the open show's number after each kind of entry.
- Which cells a stroke takes. Thousands of drawn lines, whole and in steps, are compared with a plain walk in whole numbers, and so are drawn strokes of each tool on the page, by mouse and by finger.
- Painting and crossing out by mouse, touch and keyboard, interrupted strokes, keys that are held as On air opens, undo, two tabs at once, the phone's layout, the canvases' sharpness and the buttons' contrast.

An index or a `require` that isn't proved is checked at run time. The canvases have descriptions for screen readers, but none has been tried.

## The code

| In site/src | What it has |
|-|-|
| rules/ | Pixels, counts, deduction, puzzles, games, crosses, strokes and hints, with their claims |
| shows/ | The week's drawings, and the maker of late shows |
| pictures/ | What each canvas shows, as plain lists of shapes |
| views/ | The markup, the one view that paints shapes on a canvas, and which presses may make a move |
| session.stet, easel.stet, progress.stet | The game in play, the brush, pencil and cursor, and what's saved |
| shelf.stet | The steps to undo and redo of the shows that aren't open |
| keys.stet, words.stet | The shortcuts, and the sentences that describe the game |
| pencil.tests | The pencil, Fill in and their hints, as a player uses them |
| strokes.tests | The cells that a drag takes |
| undo.tests | Undo and Redo from show to show |
| saving.tests | Drawn sessions of two tabs, checked against what the browser has stored |
| plain.tests, views/reader.tests | The plain models that pictures and strokes are checked against, and the reader of a canvas's digits |

The scripts in test/ do what a page test can't, such as killing a real Chromium.

It uses Stet's look, dialog, shortcuts, tooltips, icons and extra/undo. It leaves out widgets/tabs, since a phone has to show all three layers at once, with two of them small. It leaves out widgets/toasts, since a hint has to stay in view until it's used, and the warning can't have a Dismiss button.
