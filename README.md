# The Vanishing Forecaster

A logic puzzle on a 2D canvas. A forecaster, a desk and a weather map stand one behind another, as three grids of four colors. Four test shots each make one color see-through, and count what's left along every row and column. Paint the layers until all the counts are met, and the show goes on air.

There's a week of hand-drawn shows, from 3 by 3 to 7 by 7, and then 9,999 numbered late shows. Paintings are saved in the browser.

    stet run --watch    # serves it at http://127.0.0.1:8080
    stet prove          # proves the claims
    stet test           # needs Node 22.15 or later, and Chromium
    stet release        # writes the site to site/dist

It's written in Stet, whose pages are experimental. It has been tried only in Chromium.

## Playing

Pick a brush and click or drag on a layer. The right button wipes. A count is lit while its line needs more of that color, goes out when it's met, and turns white when it's overrun. If lines that are already full rule out three colors for a cell, it has the fourth. Hint finds such a cell, and gives the three reasons.

Keys 1 to 5 choose a brush, Z and Y undo and redo, and H gives a hint. Tab to a layer to move with the arrows, paint with Space and wipe with Delete. Each color also has a symbol.

## Where the brief left room

- **A shot reveals a cell** if giving that cell any other color would change the shot. So the map is given wherever the forecaster and the desk differ. The desk is given where no shot can tell a see-through desk from one that matches the map. A black pixel reveals all three of its cells, so those are left to the player.
- **A puzzle may give extra cells,** so that it needs no guess. It's made by solving it as Hint would, and giving a cell each time that gets stuck. A later cell can make an earlier one needless, so these aren't the fewest that would do: late show 2 gives nine, and can be finished without four of them. Friday gives one and Sunday five. The late shows give 2.4 on average, about a fifth of them give none, and number 1324 gives the most, 15.
- **A show's puzzle never changes,** since paintings and ticks are saved by its day or number. It's the same for everyone, and from one version to the next.
- **A pixel that depends on a blank cell** is drawn as static, and isn't counted.
- **A solved show is locked** until it's undone or started over. Starting over keeps its tick in the schedule.

## What's proved

These hold for every scene of every size, whenever the code returns an answer. The claims are in site/src/rules.

- Each pixel shows the frontmost color that hasn't been removed, or black if none is left. Painting a blank cell never changes a pixel that's already showing.
- Every count is exactly the number of such pixels in that line of the hidden layers.
- Any cell that no shot could reveal is given, in its true color, and painting can't change a given cell.
- The hidden layers are the only way to keep the given cells and meet all the counts. The game is solved just when every cell is right.
- No count is called overrun while every painted cell is right.
- A hint never paints a wrong color, and never wipes a cell that's right.

## What's only tested

- That making a puzzle finishes, and gives few extra cells. The proofs would allow giving them all.
- That no puzzle needs a guess, that there's always a hint until it's solved, and that a hint's reasons are true. These are tried on random scenes, and the first also on the week's shows and eight of the late ones.
- All that's drawn. Pictures are lists of shapes, whose numbers are compared with a plain count of the hidden layers, and page tests read colors back from the canvases. The digits and symbols on the canvas itself were only looked at.
- Painting by mouse, touch and keyboard, interrupted strokes, undo, saving, two tabs at once, and the phone's layout.

The canvases have descriptions for screen readers, but none has been tried.

## The code

| In site/src | What it has |
|-|-|
| rules/ | Pixels, counts, deduction, puzzles, games and hints, with their claims |
| shows/ | The week's drawings, and the maker of late shows |
| pictures/ | What each canvas shows, as plain lists of shapes |
| views/ | The markup, and the one view that paints shapes on a canvas |
| session.stet, easel.stet, progress.stet | The game in play, the brush and cursor, and what's saved |
| keys.stet, words.stet | The shortcuts, and the sentences that describe the game |

It uses Stet's look, dialog, shortcuts, tooltips, icons and extra/undo. It leaves out widgets/tabs, since a phone has to show all three layers at once, with two of them small. It leaves out widgets/toasts, since a hint has to stay in view until it's used.
