# The Vanishing Forecaster

This is a logic puzzle that you play in a browser. A forecaster, a desk and a weather map stand one behind another, as three grids whose cells are green, blue, red or yellow. You have to work out the colors, and paint them.

Your clues are four test shots. Each shot makes one color see-through, so that each of its pixels shows the frontmost color that's left, or black if there's none. The shot counts how many pixels of each color every row and column has. When your painting meets all the counts, the show goes on air. You never have to guess.

There's a week of hand-drawn shows, from 3 by 3 to 7 by 7, and then there are 9,999 numbered late shows. The browser saves your work as you go.

## Start playing

You need Stet, and Node 22.15 or later. Run this in the project's folder:

    stet run

Open http://127.0.0.1:8080 and click **Start painting**. Monday's show is open, with the four shots above the three layers. A shot's counts for a row are to the right of that row, and those for a column are below it.

Start with the forecaster's top left cell, in row 1 and column 1. Nothing stands in front of it, so its color shows in every shot that doesn't remove that color. Three counts decide it:

| In the shot | The counts are | So the cell isn't |
|-|-|-|
| Without red | Row 1 has 2 green, 1 yellow and 0 blue. | blue |
| Without green | Row 1 has 1 blue, 2 yellow and 0 red. | red |
| Without blue | Column 1 has 2 green, 1 red and 0 yellow. | yellow |

That leaves green. The green brush is already chosen, so click the cell. The forecaster now has 8 cells to paint, and a green pixel appears in the three shots that keep green.

The rest goes the same way, since a count that you've met rules out its color just as a 0 does. If you're stuck, **Hint** finds a cell with one color left, and gives the three reasons.

## What you can rely on

Stet's compiler proves the puzzle's logic, for scenes of every size. The counts match the hidden layers, each puzzle has just one answer and needs no guess, and the hints are right and always lead to that answer. It also proves what the pencil and Fill in do to a game, and that recording a move leaves every other show's painting alone.

What happens in the browser is only tested. That includes the pictures and sentences on the screen, what a click or a key sets off, what Undo takes back, and getting the save into storage and out again. Stet's pages are experimental, and this one has been tried only in Chromium. The [full lists](#whats-proved) follow the rules.

## The rules

Each subject's page tests are in site/src/page_tests, in the file that its heading names.

### Puzzles (puzzles.tests)

- **A cell is given if no shot reveals it.** A shot reveals a cell if any other color there would change the shot. So the map is given wherever the forecaster and the desk differ, and the desk is given where no shot can tell a see-through desk from one that matches the map. A black pixel reveals all three of its cells, so those are left to the player.
- **A puzzle may give extra cells, so that it needs no guess.** It's made by solving it as Hint would, and giving a cell each time that gets stuck. These needn't be the fewest that would do: late show 2 gives nine, and can do without four. Friday gives one and Sunday five. The late shows give 2.4 on average, about a fifth of them give none, and number 1324 gives the most, 15.
- **A show's puzzle never changes,** since paintings and ticks are saved by its day or number. It's the same for everyone, and from one version to the next.

### Pictures (pictures.tests)

- **A count is lit while its line needs more of that color.** It goes out when it's met, and turns white when it's overrun.
- **A pixel that depends on a blank cell is drawn as static,** and isn't counted.
- **Each color also has a symbol.** The page ships no font, so the digits are in the machine's.

### Painting (painting.tests)

- **Pick a brush, and click or drag on a layer.** The right button wipes.
- **The keyboard can do it all.** Tab to a layer to move with the arrows, paint with Space and wipe with Delete. Keys 1 to 5 choose a brush, P switches the pencil, F fills in, Z and Y undo and redo, and H gives a hint.

### Strokes (strokes.tests)

- **A stroke takes just the cells of its own layer that lie along the straight line from each place of the pointer to the next,** in order, so a fast drag takes the same cells as a slow one. That includes its way out of the layer and back in, and goes for paint, the eraser and the pencil.
- **It takes no cell that it meets only at a corner,** except the one that's pressed. An edge belongs to the cell below it, or to its right.
- **It ends at the cell that solves the show.** Switching the pencil ends it too, and so does any other move.

### The pencil (pencil.tests)

- **While the pencil is on, a color's brush crosses that color out,** and paints nothing. The pencil starts off, stays as it is from show to show, and isn't saved.
- **Only blank cells take crosses,** up to all four. A crossed-out color can still be painted. Paint hides a cell's crosses, and wiping it brings them back.
- **The first blank cell that a stroke meets decides it.** If the color is crossed out there, the stroke removes that cross from every blank cell that it passes, and otherwise adds it.
- **The eraser, the right button and Delete clear a blank cell's crosses** while the pencil is on, and wipe only paint while it's off.
- **A cross is its color's symbol, struck through,** in its own corner: green and blue above, red and yellow below. Only the layers show crosses, and a screen reader is told those of the cursor's cell.
- **Fill in paints every blank cell that has exactly three crosses** the fourth color, on all three layers. It goes by the crosses alone, right or wrong, and leaves them under the paint. It's disabled when there's no such cell.
- **Crosses are undone, started over and saved with the painting,** hidden ones included. The rules on saving and on two tabs cover them as they do paint.

### Hints (hints.tests)

- **A hint points out wrong paint first, and then a blank cell whose true color is crossed out,** from the front layer to the back and in reading order. "Clear it" removes all of that cell's crosses. Otherwise it names a cell that the counts leave one color, just as it would with no crosses.
- **Its button does the same with the pencil on or off.** The hint goes when any paint or cross changes.
- **It comes into view when it's asked for.** The page scrolls until its words, its button and its cell all show, with none covering another, in any window of at least 360 by 640 or 640 by 360. The words then stay at the window's foot while the player scrolls up to the counts.

### Undo, Redo and Start over (undo.tests)

- **A whole stroke is one step,** and so is a Fill in, a hint's button or Start over. Start over takes one click, and Undo is the only way back.
- **Each show keeps its own last 1,000 steps,** however many shows are visited. Undo and Redo change only the show that's open, and a new move drops the steps to redo of that show alone.
- **The steps aren't saved,** so a reload forgets them all.
- **A Redo that solves a show opens On air,** but coming back to a solved show doesn't.

### Solving a show (solving.tests)

- **A solved show is locked** until it's undone or started over. It keeps its tick in the schedule either way.
- **On air opens with its whole picture in view,** in any window of at least 360 by 640 or 640 by 360.

### Choosing a show (schedule.tests)

- **Choosing a show isn't a step,** and changes no painting, cross or tick. The hint and the cursor go when a show is left.

### The late show's number (number.tests)

- **What's typed waits until it's entered,** by Enter or by leaving the field. The field then gives the open show's number, with no leading zero. What isn't a show's number opens nothing, and a notice says why.
- **While it waits, a click or a tap only enters it,** if it's on a layer, Undo, Redo, Start over, Fill in or a hint's button. That's so even if what's typed isn't a show's number. Hint makes no move, so it enters the number and hints at that show.
- **The keys for Undo and Redo work in the field once it's entered,** though no other shortcut does. Until then, Ctrl+Z takes back the typing.

### Held keys and double clicks (presses.tests)

- **A press changes only the show that was on the screen when it went down.** A button or a key that's still held when another show opens makes no move there.
- **A held key goes on painting, undoing or redoing.** It counts just once if it crosses out, switches the pencil, fills in or presses a button.
- **A key that went down before On air opened does nothing there,** whether it repeats or is let go.
- **The second half of a double click paints nothing.** A press on a layer changes nothing if it's within half a second and 30 pixels of a press on any button, or of one that closed a dialog. A brush is a button too, so it paints at once anywhere but that close to where it was picked. Quick presses on a button that stays put all count.

### Saving (saving.tests)

- **Every move is saved, and so is choosing a show.** A reload opens the show that was last chosen in any tab, but for the case under Limits.
- **Saves outlast a browser that's killed.** The game shows only once the latest save is back, so no press can come too early. If that takes over a second, the page says that it's looking for the paintings.
- **What earlier versions saved is carried over, and left as it was,** so going back to one of those would show the paintings from before the upgrade. Earlier saves have no crosses, and an earlier version of the page drops them all when it saves.
- **A tab warns for as long as its last save has failed,** in a strip along the window's foot that starts "Not saved". It can't be dismissed, shows over the dialogs too, and has room left for it at the page's end. Play goes on, and the next save that works keeps every move and ends the warning. So choosing a show can start the warning, or end it.
- **A save that can't be read isn't rescued,** even if only one entry is at fault. Its text is kept, and the page says that the earlier paintings couldn't be read, in a message that stays until it's dismissed.
- **Whatever doesn't fit its show is dropped, with no message.** If a painting isn't a grid of the right size, just that show starts afresh. If its crosses aren't, they all go and the painting is kept. A cross on a given cell goes alone.

### Two tabs (two_tabs.tests)

- **No tab saves over a painting that it hasn't seen.** If another tab has painted the show unnoticed, a move on it is dropped, and this tab shows that painting instead. If another tab saves while this one is warning, this one saves nothing more, and goes on warning until it's reloaded.
- **A show's steps go if another tab changes it,** since Undo would wipe out that tab's work. A show that isn't open keeps them if its paint and crosses are just as they were left when it's opened again.

## Limits

- **A killed browser's last moves come back from IndexedDB.** A move made a few milliseconds before the kill may not have reached it. If it refuses to open, or hasn't answered in about 40 seconds, the game goes on from the browser's older copy, and the next save makes that final.
- **A reload can open a show that wasn't the last one chosen.** Choosing the show that's already open isn't saved, so if another tab has chosen a different one, a reload opens that. Nothing is lost.
- **The pictures go blank if the browser's graphics restart,** as when a driver resets. They come back when the cursor moves to another cell, or with a reload. Nothing is lost.
- **A pinch or a swipe that starts on a layer paints,** and doesn't zoom or scroll. Undo takes the paint back.
- **A digit appended to a late show's number after an entry like "12." is refused with a notice,** until the number is typed afresh.

## What's proved

These hold for every scene of every size, whenever the code returns. Making a puzzle and finding a hint are also proved to end without a panic.

- Each pixel shows the frontmost color that hasn't been removed, or black if none is left. Painting a blank cell never changes a pixel that's already showing.
- Every count is exactly the number of such pixels in that line of the hidden layers. It's met just when the painting shows that many, and overrun just when it shows more, which takes a wrong cell.
- Any cell that no shot could reveal is given, in its true color. Neither painting nor a save can change a given cell, or give it a cross. An extra cell is given only if, with no extras, a player could get stuck while it's blank.
- The hidden layers are the only way to keep the given cells and meet all the counts. The game is solved just when every cell is right. Until then, if all the paint is right, counts that are already met leave some blank cell one color.
- The pencil changes no paint, and so no pixel or count. A stroke of paint changes no cross, and nothing at all in a show that's already solved.
- Given the cells that a pencil stroke passes, the first blank one decides it. It then adds, or removes, that cross on every blank one, and changes no other. The pencil's eraser clears just the blank ones.
- Fill in paints just the blank cells that have exactly three crosses, each the fourth color, and is offered just when there is one. It changes no paint or cross that's there, and a cell whose true color isn't crossed out can only get that color.
- There's a hint until the game is solved, and following the hints solves it from any paint and crosses. A hint wipes a wrong cell if there is one, or else clears a blank cell whose true color is crossed out, and otherwise paints a blank cell its true color.
- A hint to paint has one reason against each other color. Each names a count on the cell's row or column that's exactly met, and that this color would add to.
- A move goes into the save just when the save still has the painting and crosses that it was made on. Otherwise the save is left alone. The painting comes back with every cell and every cross as it was left, and no other show's changes. No tick is lost, and only that show can gain one, by being solved.
- Opening a show makes no move, and noting the choice in the save changes no painting, cross or tick. Every move, Undo and Redo included, is saved under the show that's open. These rest on Stet's experimental model of a page.
- A show's steps come back from the shelf unchanged if its paint and crosses are as they were left. Otherwise it gets none. Other shows' steps aren't touched.

The compiler also keeps the answer out of sight: no code outside rules/ and shows/ can read the hidden layers' fields, though a view could ask for one hint after another.

## What's only tested

- **Puzzles.** The shows' own scenes, that no puzzle changes, and how many extra cells each gives. All 10,006 shows are compared with recorded fingerprints, in native code and in JavaScript, and two late shows are checked in the browser.
- **Pictures.** On random games, each picture's shapes are compared with a plain count of the layers, crosses included. Page tests read back from the canvases a whole shot's digits, every lane's symbol, and Monday's crosses and side view. The symbols on cells and pixels are checked only as shapes. The tests can read DejaVu Sans and Liberation Sans, but misread the serif and monospaced fonts that were tried.
- **Strokes.** Which cells a drag passes is compared with a plain walk, on thousands of drawn lines, and on the page by mouse and by finger. Those tests also check that the pencil keeps its decision from one move of the pointer to the next. Examples check what paint does to the cells, and what ends a stroke.
- **Hints.** Which cell comes first, that crosses change no hint to wipe or to paint, and the wording. That a hint and On air's picture are in view is tried in the tightest windows, and in drawn ones.
- **Undo and Redo.** What each kind of step undoes, that the same show stays open, that each show keeps its last 1,000 steps, and that none takes back another tab's work. Drawn sessions are compared with a plain model.
- **Presses.** Every rule on painting, choosing a show, the late show's number, held keys and double clicks, by mouse, touch and keyboard.
- **Saving.** That paintings and ticks come back after a reload, after a killed browser and from earlier versions, and crosses after a reload. What's said when a save is slow, can't be read or fails, and what's dropped if it doesn't fit. Drawn sessions of two tabs, whose storage fills and empties, check that every move is saved or warned of.
- **The screen.** The phone's layout, the help, the canvases' sharpness and descriptions, and the buttons' contrast.

An index or a `require` that isn't proved is checked at run time. That crosses are readable on a phone was judged by eye, and no screen reader has been tried.

## The code

    stet run --watch    # serves the page, and rebuilds it as you edit
    stet prove          # proves the claims
    stet test           # needs Chromium
    stet test --scripts # also runs test/, which needs Python 3.10 or later
    stet release        # writes the site to site/dist

| In site/src | What it has |
|-|-|
| rules/ | Pixels, counts, deduction, puzzles, games, crosses, tools and hints, with their claims. scene_text.stet and cross_text.stet write paintings and crosses as text. |
| shows/ | The week's drawings, and the maker of late shows. |
| pictures/ | What each canvas shows, as plain lists of shapes. A monitor is a shot, a sheet is one layer, and the studio is all three, one behind another. |
| app.stet, views/ | The markup, and the one view that paints shapes on a canvas. |
| views/presses.stet | Whether a press of a key, a mouse or a finger counts. |
| session.stet | The show that's open, its game and its hint, and the moves that change the game. |
| stroke.stet | The stroke that's under way. |
| history.stet, shelf.stet | The steps to undo and redo, and where those of the shows that aren't open are kept. |
| progress.stet, saving.stet | What's saved, and keeping that in the browser's storage. |
| easel.stet, dialogs.stet | The brush, the pencil and the cursor, and which dialogs are open. |
| keys.stet, words.stet | The shortcuts, and the sentences that describe the game. |
| page_tests/ | The tests that open the page, with a file for each subject of the rules, and for the layout and the help. |
| test_helpers/ | What a player does and sees, the saves that tests write and read, the plain models that pictures and strokes are checked against, and the reader of a canvas's digits. |

A test that needs no page goes beside its module, and rules/helpers.tests has the scenes that those share. app.tests presses the whole page at random. The scripts in test/ do what a page test can't, such as killing a real Chromium.

The page uses Stet's look, dialog, shortcuts, tooltips, icons and extra/undo. It leaves out widgets/tabs, since a phone has to show all three layers at once, with two of them small. It leaves out widgets/toasts, since a hint has to stay in view until it's used, and the warning can't have a Dismiss button.
