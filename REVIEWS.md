# Reviews

## 2027-01-09, of 8726098

Two bugs, neither in the weighing, ranking or renaming. All of this was seen in the built page, in headless Chromium, with simulated mouse, keys and touch.

### What I tried

- **The proved rules,** against a separate model in exact fractions: 150 random notebooks, with 482 rounds and 14084 sheets, mixed both ways, on every scale, and up to the largest recipes and batch. Every weight, ≈ mark, total, refusal, shaded tile, pick and margin agreed.
- **Zoom:** 114 rounds laid out in the page, in chains. Each lay inside the last, and every blend that both had weighed out the same.
- **Typing:** odd amounts, batches, water settings and names, removing rows, and Escape and Ctrl+Z in dialogs.
- **Saved work:** replacing a notebook and getting it back, two tabs, a killed browser, saved notebooks that break the rules, and files that are cut short, doubled, nested or empty.
- **Painting and paper:** strokes that leave the triangle, double clicks, touch, and PDFs of buckets and corner batches.
- **Size:** with 100 rounds of 66 tiles and 90 materials, no step took over 0.6 s.

### Bugs

**1. A double click on a question's button paints the tile behind it, and can turn a failure into the safest blend.**
- Input: in a window of 1280 × 720, take a notebook of 21 tiles that has its three recipes and the default plate. Paint tile 10 Oxblood and Satin, so that it fails on color. Go to Choose and back to Paint, which leaves the usual brush. Pick Notebook, then New notebook, and double-click the middle of Cancel, with 80 or 250 ms between the clicks.
- Right answer: the notebook is as it was. She canceled, and README.md says that work isn't lost without a question.
- What it did: tile 10 went from #7c252b to the plate's #7fa89e, with no message, and stayed so after a reload. Choose gave 1-10 as the safest blend, and its bucket had no warning.
- The window's size decides which tile is hit, if any. "Delete round 2" does it too, in Paint. In the example, with round 2 laid out, a double click on Delete at 1024 × 768 recolored 1-21, and a double tap at 820 × 1180 recolored 1-27.

**2. With a very long title, "Save to a file" saves nothing.** This one is minor.
- Input: a title of 240 letters, or of 81 Japanese characters, and then Notebook, Save to a file.
- Right answer: a file. The page accepts the title, and a file is the only way to keep a notebook that's about to be replaced.
- What it did: no file appeared, and the page said nothing. Titles of 230 letters and of 78 Japanese characters were saved. A browser with a window may shorten the name or report the failure, and I couldn't try one.

### For the owner to decide

These are gaps that README.md or the claims allow. I tried each, and each could hurt. The worst is first.

1. **Should saving a glaze ask, if another tab has changed it meanwhile?** Open "Edit glaze A" on Silica 60 and Clay 40, and type only a name for the glaze. In a second tab, save A as Silica 55, Clay 40 and Tin 5. Save in the first. A is Silica 60 and Clay 40 again, nothing is said, and the second tab's Undo is off. In the same way, a material that was renamed to Flint goes back to Silica in A alone, so that one material becomes two.
2. **Should Undo ask before it drops a round whose sheets were printed?** In the example, lay out round 2, print it, press Undo, and lay out round 2 around 1-18. The paper's 2-1 is 50% A, and the page's 2-1 is 62.5% A. Delete warns that labels are used again, and Undo doesn't. Undo also unticks "These cups are weighed" without the question.
3. **Should "1,250" be refused as an amount?** It's saved as 1250, while "1,5" and "0,125" are refused. Someone who writes a decimal comma gets a thousand times what she meant, though Set up does show 1250.00.
4. **Should renames be able to swap two locked materials?** With the cups weighed, rename Silica to x, Clay to Silica, and x to Clay. The locked Silica 60 and Clay 40 now reads Clay 60 and Silica 40, and nothing asks.
5. **Should an invisible character count in a new name?** A pasted zero-width space is accepted as a whole name, which leaves a weight with no name on the sheets. After "Clay", it gets past the refusal of another material's name, and a locked sheet has two lines that read Clay.
6. **Are the other Limits in README.md still acceptable?** A palm that lands before the pen paints its tile. A #010101 tile fails against a black plate. The warning of an unreadable notebook goes at the first change. A bucket of 90 materials has no label on its last page.

## 2027-01-09, second review, of a2b925d

Three more bugs, of which the last is minor. The program hasn't changed since the review above, so its bugs and questions still stand. All of this was seen in the released page, in headless Chromium, with simulated mouse, keys and touch.

### What I tried

- **Two tabs, where one is only being read:** an open bucket, sheets and Paint, while the other tab paints, changes the plate's surfaces or lays out a round.
- **The browser:** Back, with and without its page cache, German and Arabic locales, Japanese input, high contrast, and storage that's full or refused.
- **Paper:** printing in dark mode, with a larger default font, and with a menu, a tooltip or a notice showing.
- **Dialogs and pointers:** suggestions that resemble what's typed, removing a row that has a bad amount, closing the menu over a tile, pinching, and double clicks on menu items, Save and a row's ×, in five sizes of window.
- **Files:** titles with slashes, quotes and Hebrew, and files with a byte order mark, other encodings or an unknown fault.
- **Random use:** 2850 steps of clicking and typing across two tabs raised no error, and left notebooks that could be read.

I read the rules, but didn't check their answers against a model again.

### Bugs

**1. An open bucket turns into another blend, where it should warn that its own has failed.**
- Input: in the example's Choose step, click no tile, and press "Mix a bucket of this". The bucket is 1-25. In a second tab, paint Blisters on 1-25, and go back to the first.
- Right answer: the bucket is still 1-25, and says "Tile 1-25 failed: blisters." README.md promises that warning, and says that it changes no weight. The page does just that if 1-25 was clicked first.
- What it did: the open bucket became 1-18, with no warning or message. Potash feldspar went from 1659 to 1569, Copper carbonate from 72 to 48, and Red iron oxide from 48 to 72. The label and the shares changed too, but someone who's halfway down the sheet would finish a bucket that's neither blend, and not hear of the failure.
- It also happens when the same blend fails in another round. Lay out round 2 around 1-25, go back to round 1's Choose step, open the bucket without clicking a tile, and paint Blisters on 2-13 in the second tab.

**2. In a long recipe, a double click on a row's × removes the next material too.**
- Input: in a window of 1280 × 720, give glaze A ten materials, M1 to M10. In "Edit glaze A", double-click the × of M2, with 80 or 250 ms between the clicks, and press Save.
- Right answer: only M2 is gone, as happens when the recipe has nine materials. She never pointed at M3.
- What it did: A was saved without M2 and M3. The dialog does show the shorter list before Save, but nothing says that two rows went.
- The window's size decides how long the recipe has to be. It happened with eight materials at 1366 × 650, ten at 390 × 700, and twelve at 1024 × 768.

**3. Removing a row with a bad amount can give a false warning of lost text.** This one is minor.
- Input: with A as Silica 60 and Clay 40, open "Edit glaze A" and press "Add a material". Type "4,5" as Clay's amount, press that row's ×, and then Save.
- Right answer: A is Silica 60, and nothing more is said. She removed the row herself. Nothing is said if no empty row follows it.
- What it did: A was saved rightly, but the page said "This page has changed, and your text may not have been saved. You had typed: “4,5”". The notice stays after Save, so it reads as if the save had failed.

### For the owner to decide

I tried each of these, and the worst is first.

1. **Should a bucket warn when its tile was fired from a rough cup?** Take the ticket's usual recipes, with 100 g cups on a 1 g scale. The sheet of 1-13 has Cobalt ≈0. Paint it as a success. It's the safest blend, and its 5000 g bucket has 10 g of cobalt, which the fired tile never had. Only the Weigh step warns of that rounding.
2. **Should Undo ask before it steps back into the notebook that was replaced?** From the example, start a new notebook, paint three tiles, and press Ctrl+Z four times, as a held key would. The example is back. Redo would restore her notebook, but a reload or another "New notebook" loses it, and neither asks.
3. **Should a tab stay on its round when another tab lays out the next?** One in which no round has been picked follows the latest. In the example's Weigh step, the first card went from 1-1 to 2-1 without a word. An open bucket closes in the same way.
4. **Should a pinch paint?** At 390 × 800, spreading two fingers from tiles 13 and 25 of the example, in Paint, zoomed nothing. It gave tiles 13 and 5 the plate's color.
5. **Should a bucket start on her own scale?** With a round on a 5 g scale, the bucket still opens on 1 g. Its field does say so.
6. **Does high contrast matter?** With forced colors, every swatch but the chosen one is an empty white circle, and the chosen round's name is white on a pale ground.
