# Glaze Triangle Notebook

This web page helps a ceramicist match a plate with a blend of three base glazes. It lays the blends out as a triangle of test tiles, and gives a weighing sheet for each. You fire the tiles and paint what came out. The page then picks the blends that are farthest from trouble, and lays out a finer triangle for the next firing.

There's no server. The browser keeps one notebook, and the Notebook menu saves and opens files.

## Starting it

Run `stet run --watch`, and open the address that it prints. The page opens on an example, whose recipes and results are made up. It's written in Stet, whose pages are experimental, and it has only been tried in Chromium.

## From three recipes to a bucket

1. **Set up.** Pick Notebook, and then New notebook. Press "Edit glaze A", enter Silica 60 and Clay 40, and save. Give B Silica 1 and Whiting 3, and give C Clay 199 and Cobalt 1. Leave the plate as it is, a satin blue-green.

2. **Weigh.** There are 21 cups of 100 g. Tile 1-8 is 40% A, 40% B and 20% C, and this is its sheet, on which what the glazes share is weighed once. Press "Print sheets", which locks the recipes, and then mix and fire the tiles.

   | Material | Grams | So far |
   |-|-:|-:|
   | Silica | 34.0 | 34.0 |
   | Clay | 35.9 | 69.9 |
   | Whiting | 30.0 | 99.9 |
   | Cobalt | 0.1 | 100.0 |

3. **Paint.** Say that tiles 4, 5, 7, 8, 9, 12 and 13 match the plate. The brush starts with the plate's color, so click those tiles. Then pick Satin, and click them again. Pick Crazing, and click 1, 2 and 3. You can also drag, or use the arrow keys and Enter.

4. **Choose.** Seven tiles have the right color, the right surface and no faults. The safest is 1-8, which is "40% from any failure".

5. **Go round again.** Press "Lay out round 2". It has 28 cups, in steps of 10% where round 1 had 20%, and 2-13 has the same sheet as 1-8. Tile 2-3 has Cobalt ≈0.0, since the scale is too coarse for it. Set "Scale reads to" to 0.01 g, and that becomes 0.05.

6. **Mix a bucket.** Paint tiles 8, 9, 12, 13, 14, 18 and 19 with the plate's color and Satin. In Choose, the safest is now 2-13. Press "Mix a bucket of this". Its 5000 g are Silica 1700, Clay 1795, Whiting 1500 and Cobalt 5.

## What's proved, and what's only tested

The arithmetic is proved: that a sheet adds up to its batch, that an untested tile is never a success, and that a blend keeps its recipe through every round. So are the locks. The page itself is only tested, which means how it reads what you type, and all that it draws, prints and saves.

Each topic below gives its rules and its limits. A rule is proved only if it's listed as proved, and every proof has these gaps:

- Undo, Redo, opening a file and starting afresh replace the whole notebook, so no proof about edits covers them. An "edit" is any other change, including any kind that's added later.
- Which names count as the same material is only tested.
- A proof says that an answer is right, and not that there will be one. That nothing stops with an error, such as a number that's too large, is only tested.

### Recipes and dry sheets

Glazes are blended by dry weight, each scaled to its own total with its additions.

Proved:
- A sheet's weights add up to exactly the batch size, in steps that the scale can read. Each material is there once, and a sheet leaves out just those that its blend has none of.
- Each weight is less than one step from its exact share, going by the blend and the saved recipes. The weights that are rounded up are those nearest to the next step.
- The running totals are right, and a weight is marked ≈ just when rounding has moved it by more than 10%.

Only tested:
- A cup's or a bucket's sheet gets its own tile's blend and the batch size that you typed. A size that the scale can't read is refused, and not rounded.
- Materials merge if their names differ only in case or spacing. A hyphen or an accent keeps them apart, and so does a Turkish İ for i.
- Weights are written as the scale shows them, a round's totals are right, and there's a warning if two tiles weigh out the same.

Limits:
- A recipe has at most 30 rows, and an amount has at most two decimals. For 0.125 of cobalt, enter the whole recipe ten times as large.
- A comma groups thousands, so "1,250" is 1250, and "1,5" is refused.
- An invisible character counts as a name, or as part of one, so two materials can look alike, or one can look nameless.
- Removing a bad amount may leave a notice that your text wasn't saved, though the glaze is. No steps are known to raise it, but nothing rules it out.

### Corner batches

In place of "Each cup dry", a round can be mixed "From corner batches". You weigh just its three corners, Top, Left and Right, add their water, and pour each cup from those. The water is from 0 to 200% of the dry weight, and the spare is from 0 to 100%.

Proved:
- Each batch is its corner tile's blend, weighed like any other dry sheet. Every tile has a cup with its label, whose shares of the batches make exactly that tile's blend before rounding.
- A cup holds the round's dry batch, and water that's rounded to the nearest step, halves up. Its portions add up to exactly that wet weight.
- Each portion is beside its corner's name, can be read on the scale, and is less than one step from its exact share. A cup leaves out just the corners that have no share in it.
- No batch runs out. All three are the same whole number of cups, in dry weight and in water: the fewest that cover the most that's poured from any one, plus the spare. What each says is taken and left is right.
- The batches are refused just when each would weigh over 100000 g with its water.
- The way of mixing and its settings belong to the round. Setting them changes nothing else, changing the number of tiles keeps them, and they pass to a round that's laid out from it. A new notebook starts with "Each cup dry", water 80 and spare 10.

Only tested:
- Portions are rounded, marked ≈ and totaled as weights are. Ties go to Top and then Left.
- The batches come first, and are cards in both layouts. A warning, which stops nothing, names any that weigh out the same. Tiles count as the same by their portions.
- With water, the sheet says to stir, and to thin only the cups. If a cup's water rounds to nothing, the sheets are those for powders, and list no water.
- The settings are saved and follow Undo, and an older notebook opens with those of a new one. A bad setting gives no sheets and isn't saved, and "Each cup dry" drops it.
- Batches that are too heavy give no sheets, and the page says what they'd weigh. The settings that led to them are saved, since each is sound by itself.

### Painting

Proved:
- A result stays on the tile that it was painted on. A brush changes just what it names, on one tile of one round, and no other edit changes a result, apart from deleting its round.

Only tested:
- A click, a key, a finger or a pen reaches the right tile. A tap or a stroke paints only the tiles whose rings it touches. One finger paints at a time, and any other is ignored until it lifts.
- Changing the round, the step or the notebook puts the brush back to the plate's color. A shade of the plate that a screen can't tell from another isn't offered.

Limits:
- Touch and a pen are tested with Chromium's simulated ones, and haven't been tried on a real screen.
- A palm that lands on a tile before the pen paints it, and the pen is ignored until it lifts. A pinch paints the tiles under its first finger, and doesn't zoom.
- Forced colors hide the swatches, as in a high contrast mode, where they're empty circles.

### Choosing a blend

The distance between two blends is the share of the mix that would have to be swapped. Trouble is a failure in any round, an untested tile of a pick's own round, or the first row of blends past its triangle's edge. The blends between tiles haven't been fired, and don't count.

Proved:
- A tile succeeds exactly when its color and surface are both painted and wanted, and it has no fault painted. Any fault is a failure.
- Just the successes are in the overlap and the ranking, and each quality's region has just the tiles that are known to have it.
- A pick's margin is exactly the distance to the nearest trouble, or 100% if there's none, and its nearest failure is the right one. Wider margins rank first, and then picks that are farther from a failure.

Only tested:
- Further ties go to the pick with fewer failed or untested tiles at its margin, and then to the closer color. No tile is listed twice.
- The color gap, which decides the colors that are wanted, is the distance in Oklab, times 100.
- A notebook that takes another's place opens on its own safest blend, or on none, with the usual outlines and plan for the next firing. That goes for Undo, Redo and other tabs too.

Limits:
- A color gap is only as good as the match made by eye on the screen.
- Next to nothing matches pure black. From there, #010101 is a gap of 6.7 and #141414 is 19.1. For a black plate, pick its real dark gray.

### Rounds

A round can be laid out around any tile of any round, down to steps of 0.1%. A blend is an exact mix of the three glazes, so the same dry batch on the same scale weighs out the same in any round. A poured cup is the same blend, but is rounded by way of its round's corners.

Proved:
- A new round has a tile with exactly the chosen blend, as near its middle as the older round's sides allow. It also has a tile for each of the older round's other blends that it covers. All of its tiles are untested.
- The tiles that are listed as the same blend are just those that are.
- No edit changes a tile's blend, apart from changing the number of tiles in round 1. Painting, changing a batch or the way of mixing, and adding a round change no recipe.
- Only the last round can be deleted, and never the first, so the other tiles keep their labels.
- Every edit keeps the rounds fitting together. The first is the full triangle. Each later one is a smaller and finer triangle inside the round that it came from, around a tile that both have. Every result is on a tile of its round.

Only tested:
- Each blend is drawn in its right place.
- A deleted round's labels are used again, so the Delete question tells you to set aside any tiles that bear them.

### Buckets and their warnings

A bucket's warnings are printed with it. They stop nothing, and change no weight.

Proved:
- A bucket warns of its own tile unless that succeeded, of every other tile of that blend that failed in any round, and of no others. The warnings under the triangle and for the next firing have those same other tiles.
- It also warns if its own tile had a rough cup, and names just the lines that are marked ≈ on that tile's sheet. For a poured cup, that includes the sheets of the batches that it takes from, and a portion of ≈0 takes nothing.

Only tested:
- The warnings reach the screen and the paper, say why each tile failed, and name each rough line once.
- An open bucket keeps its tile and its weights, whatever is painted in any tab, and even when another blend becomes the safest. It closes if its round is deleted, or its label comes to mean another blend.

Limits:
- The warning of a rough cup goes by the round's batch, scale and way of mixing as they're now saved, and not as they were when the cup was weighed. Changing them can raise or clear it. If they give no sheets, there's no warning.
- A bucket opens on a 1 g scale, whatever its round's is.
- An open bucket follows another tab's edit of a recipe that isn't locked yet.

### Locks

Weighed cups, a result or a second round lock the number of tiles in round 1, and each recipe that has been entered. The names of glazes and materials, the plate, the batch and the way of mixing are never locked. "These cups are weighed" is a box in round 1's Weigh step.

Proved:
- Under a lock, no edit changes round 1's blends or a locked recipe's amounts, and none joins two of the locked materials or splits one. With none of those three locks, the recipes and the number of tiles can be changed.
- Only ticking and unticking change the weighed mark. They change nothing else, so they lift no other lock. Cups can be marked as weighed just when all three recipes are entered.
- A recipe that's first entered under a lock is locked as soon as it's saved. The check that foresees this is right, and no save unlocks a recipe.

Only tested:
- Printing round 1's sheets, mixed either way, ticks the box, even if you then cancel. Printing a bucket or a later round doesn't.
- Unticking asks first. The mark is saved with the notebook, and a tick is a step of Undo.
- A recipe that would lock as it's saved is shown first, with its total. Enter goes back to editing it.

Limits:
- The page can't tell a corrected name from a different material, so three renames can swap two locked ones.

### Renaming a material

"Rename a material" is in Set up, and works at any stage once a glaze has a recipe.

Proved:
- Every row of that material takes the new name, without the spaces at its ends, in all three glazes and whatever its case or spacing was. The rows keep their places and amounts, and nothing else in the notebook changes. Changing only case or spacing counts as a rename.
- A rename is refused just when the name is blank, the material isn't there, or the name is another material's while the recipes are locked, since the two would be weighed as one. It then changes nothing.

Only tested:
- Each material is offered once, as the sheets name and order them. The new name reaches the screen, the paper and a file, and a locked notebook's dry sheets keep every weight.
- With no lock, another material's name asks first, and then joins the two. The other material's rows keep their spelling, and the sheets use whichever comes first.
- A rename is one step of Undo, which brings back each row's own spelling. One that leaves every row as it was adds no step.

### On paper

In the Table layout, materials that don't fit side by side carry on in another table.

Proved:
- Splitting the table keeps each material's column once and in order. Going by the page's own estimates of width, no part is too wide, and a table that fits isn't split.

Only tested, by printing from Chromium with its usual margins and reading the PDF back:
- Every weight on the screen reaches the paper once, on upright A4 or Letter, at 8 points or more. That goes for tables, cards, corner batches and buckets. A name may wrap, but a label or a weight doesn't.
- The sheets and a bucket begin with the notebook's title, unless it's blank.
- Every page of a table has its tiles' labels and its materials' names. If the table is split, it also says which part it is, as in "Part 1 of 2".
- A name of more than 296 characters may not fit at the top of every page. It gets a number, as in "[7]", and is given in full before its table, whose heading has the number and up to 14 lines of it. On the screen, a heading of more than six lines scrolls.

Limits:
- A card of about 45 materials or more runs on to the next page without its label. The Table layout avoids that for cups, but not for corner batches, which print side by side.

### Keeping your work

Each time that a notebook is read, it's checked that its rounds fit together, and that weighed cups have all three recipes. A file that fails is refused. If the browser's own copy fails, the page says so, and shows an older copy or the example.

Only tested:
- A change outlasts a reload, and a browser that's killed three seconds later. A title, a batch, or a water or spare setting that's still being typed outlasts a reload.
- Escape and a reload ask before they drop what's typed for a glaze, even an empty row, or a material's new name. A phone may not ask at a reload.
- The second half of a double click or tap never acts on what the first half uncovered or moved there. That's a press within half a second of the first, and within 8 pixels of it, or 40 for a finger or a pen. Quick presses on one control all count, and so do those on two tiles.

Limits:
- Undo asks nothing, even when it takes away a result, drops a printed round, unticks the weighed cups or steps back into a notebook that was replaced.
- Only a saved file outlasts a browser that clears the site's data. A title of about 240 letters or more, or 80 Japanese characters, may save no file, and nothing says so.
- A saved notebook that can't be read is reported until the next change. Its text stays in the browser, where only a programmer can reach it.
- A double click isn't caught if its first half is in one of the browser's own lists, pickers or print dialogs, which the page never hears.

### Two tabs

Proved:
- The glaze that's worked out for a save has each part that was edited, its name or its rows, and the rest as it was last saved. A clash is found just when that would lose a name or rows that another tab has saved since the dialog opened, so there's none if that tab saved just what's typed.

Only tested:
- An empty row or a space at a name's end is no edit. Another tab's rename of a material is a change to the rows.
- Another tab's save doesn't close a glaze's dialog. A clash asks first, and "Keep editing" returns to what was typed. Rows that are locked are refused without the question.
- A tab that has missed a change catches up before it saves, so its painting, Undo and Redo don't erase another's results.
- If the round that it showed is gone, then painting, changing the batch or the way of mixing, and laying out a round change nothing and raise no error, and it shows the notebook as it now is. A round is also gone if its number now means other blends, or another notebook has been opened.
- Delete, either Replace, Untick and Join do nothing if another tab has changed the notebook since they asked.

Limits:
- A tab that missed a change can put back its old plate settings when the color or the tolerance is dragged, or its old scale when a batch is entered.
- A tab follows the latest round until one is picked, so a round that another tab lays out takes the place of its sheets, and closes its bucket.
- If two tabs save within milliseconds, one change may be lost.

## For programmers

    stet test       # with --scripts, it also prints to PDF and kills a browser, which needs Python 3.10
    stet prove
    stet release    # writes the site to site/dist

The rules and their proofs are in site/src/rules, and the four steps are in site/src/steps. Every change is saved through site/src/store.stet, which also takes care of Undo and other tabs. Tests sit beside what they test, and share rules/samples.tests and testing.tests. The example above is readme.tests, and the scripts in site/test drive the built page.

Of Stet's parts, the page uses the look, icons, tabs, menus, dialog, toasts, tooltips, shortcuts, combobox, extra/undo and extra/data_table. It leaves these:
- The recipe cards don't use extra/data_table, since each is a short checklist that has to keep its order and print in one piece.
- The question before a recipe locks is an AlertDialog with a list, since dialog's `confirm` takes only text.
- The material to rename is picked from a plain select, and not a combobox, since the list is short and fixed.
- extra/zoomable doesn't fit, since zooming here lays out new blends, and a drag paints.
- extra/tree_view doesn't fit, since a notebook has a few rounds, in the order of their firings.
