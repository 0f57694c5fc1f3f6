# Glaze Triangle Notebook

A web page for matching a plate with a blend of three base glazes. It opens on an example, whose recipes and results are made up. Start your own from the Notebook menu.

1. **Set up** the three recipes, and the plate's color and surface.
2. **Weigh** each tile from its sheet, on the screen or on paper. What the bases share is weighed once.
3. **Paint** each fired tile with its color, surface and faults. Click, drag, or use the arrow keys and Enter.
4. **Choose** a blend from where the wanted qualities overlap. Lay out a finer triangle around it and go round again, or mix a bucket of it.

The browser keeps one notebook, and the menu saves and opens files. There's no server.

The page is written in Stet, whose pages are experimental, and it has only been tried in Chromium.

    stet run --watch    # serves it
    stet test           # with --scripts, it also prints to PDF, which needs Python 3.10
    stet prove
    stet release        # writes the site to site/dist

## The rules it keeps

The rules are in site/src/rules. A proof covers the calls that return, so that nothing panics or overflows is only tested.

**Each recipe's weights add up to exactly the batch size, in steps that the scale can read.**
- Proved: that holds for every sheet, and a line that a sheet leaves out weighs nothing. Each weight is less than one step from its exact share. Merging gives each material just the amounts that the bases list under its name.
- Only tested: working out the exact shares from the merged amounts, which names count as the same, the running totals and the warnings.

**Untested tiles never count as successes.**
- Proved: a tile succeeds exactly when its color and surface are both painted and wanted, and it has no fault. Just those tiles are in the overlap and the ranking, and every tile of a new round is untested. No failure from any round, and no untested tile of its own round, is inside a pick's margin. Wider margins rank first.
- Only tested: the distance between colors, that a margin is as wide as it could be, and how ties are settled.

**A blend keeps the same recipe through every level of zoom.** A blend is a whole number of parts of each base, and weighing doesn't know which round it's from.
- Proved: a new round is smaller than the one it came from, lies inside it, and has a tile with exactly the chosen blend. Painting, changing a batch and adding a round change no base and no tile's blend. While there's a result or a second round, a recipe that has been entered can't be edited, and the first triangle can't be resized.
- Only tested: that the other blends which the new triangle covers are tiles of it too.

**Every weight reaches the paper, on upright A4 or Letter, at 8 points or more.** The printed weights are the screen's, each once. Materials that don't fit side by side carry on in another table, and every page of a table has its tiles' labels and its materials' names. A name may wrap, but a label or a weight doesn't.
- Proved: splitting the table keeps each material's column once and in order. By the widths worked out for the columns, no part is wider than the room allowed, and a table that fits isn't split.
- Only tested: that those widths do fit the paper, and all the rest, for cards and a bucket too. The scripts in site/test print from Chromium with its usual margins, and read the PDF back.

All that the page draws is only tested, and so are its handlers, saving and Undo.

## Where the brief was silent

- Bases are blended by dry weight, each scaled to its own total with its additions.
- Materials merge if their names differ only in case or spacing.
- A batch size that the scale can't read is refused, and not rounded.
- A name of more than 296 characters may not fit at the top of every printed page. It gets a number, as in "[7]", and is given in full before its table, whose heading has the number and up to 14 lines of it. On the screen, a heading of more than six lines scrolls.
- A card that's longer than a page runs on to the next, without its label.
- Any fault is a failure. A tile with a color, a surface and no fault painted is taken to be sound.
- The color gap is the distance in Oklab, times 100. It's only as good as the match made by eye on the screen.
- The distance between blends is the share of the mix that would have to be swapped. A pick's margin ends at a failure, an untested tile, or the first blends past a finer triangle's edge. Ties go to the pick that's farther from a failure, then the one with fewer such tiles at its margin, then the closer color.
- A round can be laid out around any tile of any round, down to steps of 0.1%. Only the last can be deleted, so a tile's label never changes.

## Stet's parts

It uses the look, icons, tabs, menus, dialog, toasts, tooltips, shortcuts, combobox, extra/undo and extra/data_table. These were left:
- extra/data_table for the recipe cards. Each is a short checklist that has to keep its order and print in one piece. The Table layout does use it.
- extra/zoomable. Zooming here lays out new blends, and a drag paints.
- extra/tree_view. A notebook has a few rounds, in the order of their firings.
