# Glaze Triangle Notebook

A web page for matching a plate with a blend of three base glazes. It opens on an example, whose recipes and results are made up. Start your own from the Notebook menu.

1. **Set up** the three recipes, and the plate's color and surface.
2. **Weigh** each tile from its sheet, on the screen or on paper. What the bases share is weighed once. Or mix just the three corners, and pour the cups from those.
3. **Paint** each fired tile with its color, surface and faults. Click, drag, or use the arrow keys and Enter.
4. **Choose** a blend from where the wanted qualities overlap. Lay out a finer triangle around it and go round again, or mix a bucket of it.

The browser keeps one notebook, and the menu saves and opens files. There's no server.

The page is written in Stet, whose pages are experimental, and it has only been tried in Chromium.

    stet run --watch    # serves it
    stet test           # with --scripts, it also prints to PDF and kills a browser, which needs Python 3.10
    stet prove
    stet release        # writes the site to site/dist

## Renaming a material

"Rename a material" is in Set up, and works at any stage once a glaze has a recipe. It offers each material once, as the sheets name and order them.

- **Every row of that material takes the new name,** in all three glazes, whatever its case or spacing was. The rows keep their places and amounts, and nothing else in the notebook changes.
- **Spaces at the name's ends are dropped,** and a blank name is refused. Changing only case or spacing counts as a rename.
- **Another material's name is refused while the recipes are locked,** in any case or spacing. The two would be weighed as one, which would change the recipes behind cups, results or later rounds.
- **Until they're locked, such a name asks first,** and then joins the two, as retyping it in each glaze would. The other material's rows keep their spelling, and the sheets use whichever comes first.
- **A rename is saved, and is one step of Undo,** which brings back each row's own spelling. One that leaves every row as it was adds no step.

## Two tabs

- **Saving a glaze saves only what was edited:** its name, its rows, or both. An empty row or a space at a name's end is no edit.
- **It asks before it replaces another tab's change** to a part that was edited, unless that tab saved just what's typed. Renaming a material changes the rows. "Keep editing" returns to what was typed, and rows that are locked are refused without the question.
- **A tab that has missed a change catches up before it saves.** If the round that it showed is gone, then painting, changing the batch or the way of mixing, and laying out a round change nothing, and it shows the notebook as it now is. A round is also gone if its number now means other blends, or another notebook has been opened.

## Corner batches

A round's cups are weighed "Each cup dry", or poured "From corner batches", with water from 0 to 200% of the dry weight and a spare from 0 to 100%.

- **A cup** holds the round's dry batch, and water that's rounded to the nearest step of the scale, halves up. Its sheet divides that wet weight among the round's own corners, Top, Left and Right. Portions are rounded and marked as weights are, and ties go to Top and then Left.
- **The three batches** are their corner tiles' blends, weighed dry, and then their water. Each is the same whole number of cups: the fewest that cover the most that's poured from any one, plus the spare. They're cards in both layouts, and come first.
- **With water, the sheet says to stir,** and to thin only the cups. If a cup's water rounds to nothing, the sheets are those for powders, and list no water.
- **Two batches that weigh out the same are named** in a warning, which stops nothing. Tiles count as the same by their portions.
- **A bad setting gives no sheets, and isn't saved.** "Each cup dry" drops it. A batch of over 100000 g with its water gives no sheets either, but the settings that led to it are saved, since each is sound by itself.
- **The way of mixing and its settings belong to the round,** and pass to a round that's laid out from it. They're never locked. A new or an older notebook starts with "Each cup dry", water 80 and spare 10.

## On paper

- **The sheets and a bucket begin with the notebook's title,** unless it's blank.
- **Each part of a split table says which it is,** as in "Part 1 of 2", among the headings on each of its pages.

## Locks and warnings

- **Weighed cups lock the recipes and the number of tiles,** as a result or a second round does. The names of glazes and materials, the plate, the batch and the way of mixing can still change. Tick "These cups are weighed" in round 1's Weigh step, or print that round's sheets, mixed either way, which ticks it even if you then cancel. Printing a bucket or a later round doesn't. The box is there once all three glazes have recipes, and is saved with the notebook.
- **Unticking asks first,** and lifts no lock that a result or a second round holds. Undo takes back a tick like any other change.
- **A recipe that would lock as soon as it's saved is shown first,** with its total. Enter goes back to editing it. A locked glaze can be renamed, which leaves its recipe as it is.
- **A deleted round's labels are used again,** so set aside any tiles that bear them. The Delete question says so.
- **A blend that failed in another round says so,** under the triangle, in the next firing's panel and on its bucket, naming each tile that failed and why. Shading and counts still go by each tile's own firing. A bucket also warns if its own tile failed or is untested. Its warning is printed, stops nothing and changes no weight.
- **A bucket warns if its own tile has a rough cup,** and names each line that's marked ≈ on that tile's sheet, once. For a poured cup, that includes the sheets of the corner batches that it takes from, and a portion of ≈0 takes nothing. This is printed too, stops nothing and changes no weight.
- **An open bucket stays on its tile,** even when another blend becomes the safest. It closes if its round is deleted, or its label comes to mean another blend.

## Limits

- **Next to nothing matches pure black,** since colors are compared in Oklab. From there, #010101 is a gap of 6.7 and #141414 is 19.1. For a black plate, pick its real dark gray.
- **A saved notebook that can't be read** is reported until the next change. Its text stays in the browser, where only a programmer can reach it.
- **A palm that lands on a tile before the pen** paints it, and the pen is ignored until it lifts.
- **A card of about 45 materials or more** runs on to the next page without its label. The Table layout does repeat its cups' labels, but corner batches are always cards, with Top, Left and Right side by side.
- **A bucket's warning of a rough cup goes by its round's batch, scale and way of mixing as they're now saved,** and not as they were when the cup was weighed. Changing them can raise or clear it. If they give no sheets, there's no warning.
- **An amount has at most two decimals.** For 0.125 of cobalt, enter the whole recipe ten times as large.
- **Undo asks nothing,** even when it drops a printed round, unticks the weighed cups or steps back into a notebook that was replaced.
- **A comma groups thousands,** so "1,250" is 1250, and "1,5" is refused.
- **An invisible character counts as a name,** or as part of one, so two materials can look alike, or one can look nameless.
- **A tab follows the latest round until one is picked,** so a round that another tab lays out takes the place of its sheets, and closes its bucket.
- **A tab that missed a change can put back its old settings.** Dragging the color or the tolerance saves all of the plate's settings as that tab showed them, and entering a batch saves the scale that it showed.
- **A pinch paints** the tiles under its first finger, in Paint, and doesn't zoom.
- **A bucket opens on a 1 g scale,** whatever its round's is.
- **Forced colors hide the swatches,** as in a high contrast mode, where they're empty circles.
- **A very long title may save no file,** and nothing says so. That's from about 240 letters, or 80 Japanese characters.
- **A removed bad amount may leave a notice** that your text wasn't saved, though the glaze is. No steps are known to raise it now, but nothing rules it out.

## The rules it keeps

The rules and their proofs are in site/src/rules. Every proof below has these gaps:

- **The page itself is only tested.** That's how it reads what you type, which tile a click or a key reaches, and all that it draws, prints and saves. Touch and a pen are tested with Chromium's simulated ones, and haven't been tried on a real screen.
- **Undo, Redo, opening a file and starting afresh replace the whole notebook,** so no lock holds them back. Undo can take away a result, a round or the weighed mark without asking. An "edit" below is any other change, including any kind that's added later.
- **Which names count as the same material is only tested.**
- **A proof says that an answer is right, and not that there will be one.** That nothing stops with an error, such as a number that's too large, is only tested.

**Each recipe's weights add up to exactly the batch size, in steps that the scale can read.**
- Proved: that holds for every sheet of dry materials. Each material is there once, and a sheet leaves out just those that its blend has none of.
- Proved: each weight is less than one step from its material's exact share, going by the blend and the saved recipes. The weights that are rounded up are those nearest to the next step. The running totals are right, and a weight is marked ≈ just when rounding has moved it by more than 10%.
- Only tested: that a dry cup's or a bucket's sheet is given its own tile's blend and the batch size that you typed. So are how a weight is written out, a round's totals, and the warning that two tiles weigh the same.

**A corner batch never runs out.**
- Proved: with its water, a batch holds all that the cups' sheets take from it, plus the spare. What it says is taken and left is right.
- Proved: all three batches are the same whole number of cups, in dry weight and in water, and one cup fewer wouldn't do. They're refused just when each would have to weigh over 100000 g with its water.
- Only tested: the totals, the warning that two batches weigh the same, and the weight that a refusal gives.

**A poured cup is exactly its tile's blend before rounding, in every round, and its portions add up to exactly its wet weight.**
- Proved: every tile has a cup with its label, whose shares of the three batches make exactly that tile's blend. Each batch is its corner tile's blend, weighed like any other dry sheet.
- Proved: each portion is beside its corner's name, can be read on the scale, and is less than one step from its exact share. A cup leaves out just the corners that have no share in it. Its water is rounded to the nearest step, halves up.
- Only tested: which portions are rounded up, ties included, and a cup's running totals and ≈ marks.

**A round keeps its own way of mixing.**
- Proved: setting it changes nothing else, and changing the number of tiles keeps it. A new round has that of the round it came from, and a new notebook starts with "Each cup dry".
- Only tested: that it's saved and follows Undo, that a bad setting isn't saved, and how older files open.

**Untested tiles never count as successes.**
- Proved: a tile succeeds exactly when its color and surface are both painted and wanted, and it has no fault. Just those tiles are in the overlap and the ranking. Each quality's region has just the tiles that are known to have it. Every tile of a new round is untested.
- Only tested: the distance between colors, and so which colors are wanted.

**A pick is as far from trouble as it says.**
- Proved: its margin is exactly the distance to the nearest trouble, or 100% if there's none. Trouble is a failure in any round, an untested tile of its own round, or the first row of blends past its triangle's edge. The blends between tiles haven't been fired, and don't count as trouble.
- Proved: its nearest failure is the right one. Wider margins rank first, and then picks that are farther from a failure.
- Only tested: the ties that are left after that, and that no tile is listed twice.

**A blend keeps the same recipe through every level of zoom.** A blend is an exact mix of the three glazes, so the same batch on the same scale weighs out the same in any round. A poured cup is the same blend, but is rounded by way of its round's corners.
- Proved: a new round is smaller than the one it came from, and lies inside it. It has a tile with exactly the chosen blend, as near its middle as the older round's sides allow. It also has a tile for each of the older round's other blends that it covers.
- Proved: the tiles that are listed as the same blend are just those that are.
- Proved: no edit changes a tile's blend, apart from changing the number of tiles in round 1. Painting, changing a batch or the way of mixing, and adding a round change no recipe.
- Only tested: that each blend is drawn in its right place.

**Weighed cups, a result or a second round lock the recipes that have been entered, and round 1's blends.**
- Proved: no edit then changes round 1's blends or a locked recipe's amounts, and none joins two of the locked materials or splits one. With none of those locks, the recipes and the number of tiles can be changed.
- Proved: the only edits that change the weighed mark are ticking and unticking. They change nothing else, so they lift no other lock. Ticking works whenever all three recipes are entered.
- Only tested: that printing ticks the box, that unticking asks, and that the mark is saved.
- Not covered: what a locked material is called. The page can't tell a corrected name from a different material, and three renames can swap two.

**A rename reaches every row of its material, and no other.**
- Proved: each of those rows gets the new name, without the spaces at its ends, and keeps its place and amount. Nothing else in the notebook changes.
- Proved: a rename is refused just when the name is empty or all spaces, the material isn't there, or the name is another material's while the recipes are locked. It then changes nothing.
- Only tested: that a locked notebook's dry sheets keep every weight, the list of materials, the question before joining, and that the name reaches the screen, the paper and a file. So is Undo, with each row's own spelling.

**A bucket is free of its warning only if its own tile succeeded, and no tile of the same blend failed.**
- Proved: it warns of its own tile unless that succeeded, of every other tile of that blend that failed in any round, and of no others. The warnings under the triangle and for the next firing have those same other tiles.
- Only tested: the warning's words, which give the reasons, and that it reaches the screen and the paper.

**A bucket names just the rough lines behind its own tile.**
- Proved: those are the lines that are marked ≈ on the tile's dry sheet, or else on its poured cup's sheet and on the batches that the cup takes anything from.
- Only tested: that each is named once, that a round with no sheets gives no warning, and that the warning reaches the screen and the paper.

**While a bucket is open, no painting in any tab changes its tile or its weights.**
- Proved: painting changes no recipe and no tile's blend.
- Only tested: that the open bucket keeps to its tile.
- Not covered: another tab's edit of a recipe that isn't locked yet, which an open bucket follows.

**A recipe doesn't lock as it's saved without a question.**
- Proved: the check for whether a save would lock a recipe is right, and no save unlocks one.
- Only tested: that the dialog then asks, what it shows, and that Enter doesn't accept.

**A result stays on the tile that it was painted on.**
- Proved: a brush changes just what it names, on one tile of one round. No other edit changes a result, apart from deleting its round. Only the last round can be deleted, and never the first.
- Only tested: which tiles a click, a finger, a pen or a key reaches.

**A notebook's rounds fit together.** The first is the full triangle. Each later one is a smaller and finer triangle inside an earlier round, around a tile that both have. Every result is on a tile of its round, and weighed cups have all three recipes.
- Proved: every edit keeps that true, so only weighed cups, a second round or a result on a real tile can lock the recipes.
- Checked each time that a notebook is read: a file that breaks it is refused. If the browser's own copy does, the page says so, and shows an older copy or the example.

**Every weight reaches the paper, on upright A4 or Letter, at 8 points or more.** The printed weights are the screen's, each once. Materials that don't fit side by side carry on in another table, and every page of a table has its tiles' labels and its materials' names. A name may wrap, but a label or a weight doesn't.
- Proved: splitting the table keeps each material's column once and in order. Going by the page's own estimates of width, no part is too wide, and a table that fits isn't split.
- Only tested: that those estimates do fit the paper, and all the rest, for cards, corner batches and a bucket too. So are the title and the parts' numbers. The scripts in site/test print from Chromium with its usual margins, and read the PDF back.

**No tab replaces another's saved glaze without asking.**
- Proved: the glaze that's worked out for a save has each part that was edited, and the rest as it was last saved. A clash is found just when that would lose a name or rows that another tab has saved since the dialog opened.
- Only tested: that the dialog then asks, and that it goes by the newest notebook, even in a tab that missed the change.

**No tab stops with an error because it missed a change.** This isn't proved.
- Tested: each way to change a round, after another tab has deleted it, laid it out elsewhere, changed its number of tiles or replaced the notebook.

**Work isn't lost without a question.** None of this is proved.
- Tested: a change outlasts a reload, and a browser that's killed three seconds later. A title, a batch, or a water or spare setting that's still being typed outlasts a reload. Escape and a reload ask before they drop a glaze's edits or a material's new name, though a phone may not ask at a reload. Another tab's save doesn't close a glaze's dialog.
- Tested: painting, Undo and Redo in one tab don't erase another's results, even in a tab that missed them. Delete, either Replace, Untick and Join do nothing if another tab has changed the notebook since they asked.
- Not covered: two tabs that save within milliseconds, and a browser that clears the site's data. Only a saved file outlasts that.

**The second half of a double click or tap never acts on what the first half uncovered or moved there.** None of this is proved.
- A second half is a press within half a second of the first, and within 8 pixels of it, or 40 for a finger or a pen. Quick presses on one control all count, and so do those on two tiles.
- Tested: each kind of control behind a question and behind the menu, with a mouse and a finger, and each row's × in a long recipe.
- Not covered: a first half that the page never hears, in one of the browser's own lists, pickers or print dialogs.

## Where the brief was silent

- Bases are blended by dry weight, each scaled to its own total with its additions.
- Materials merge if their names differ only in case or spacing. A hyphen, an accent or an invisible character keeps them apart, and so does a Turkish İ for i.
- A batch size that the scale can't read is refused, and not rounded.
- A name of more than 296 characters may not fit at the top of every printed page. It gets a number, as in "[7]", and is given in full before its table, whose heading has the number and up to 14 lines of it. On the screen, a heading of more than six lines scrolls.
- One finger paints at a time, and any other is ignored until it lifts. A tap or a stroke paints only the tiles whose rings it touches.
- Changing the round, the step or the notebook puts the brush back to the plate's color. A shade of the plate that a screen can't tell from another isn't offered.
- A notebook that takes another's place opens on its own safest blend, or on none, with the usual outlines and plan for the next firing. That goes for Undo, Redo and other tabs too.
- Any fault is a failure. A tile with a color, a surface and no fault painted is taken to be sound.
- The color gap is the distance in Oklab, times 100. It's only as good as the match made by eye on the screen.
- The distance between blends is the share of the mix that would have to be swapped. A pick's margin ends at a failure, an untested tile, or the first blends past a finer triangle's edge. Ties go to the pick that's farther from a failure, then the one with fewer such tiles at its margin, then the closer color.
- A round can be laid out around any tile of any round, down to steps of 0.1%. Only the last can be deleted, so the other tiles keep their labels.

## Stet's parts

It uses the look, icons, tabs, menus, dialog, toasts, tooltips, shortcuts, combobox, extra/undo and extra/data_table. These were left:
- extra/data_table for the recipe cards. Each is a short checklist that has to keep its order and print in one piece. The Table layout does use it.
- dialog's `confirm` for the question before a recipe locks. It takes only text, so that question is an AlertDialog with a list.
- combobox for picking the material to rename. That's one of a short, fixed list, so it's a plain select.
- extra/zoomable. Zooming here lays out new blends, and a drag paints.
- extra/tree_view. A notebook has a few rounds, in the order of their firings.
