# Reviews

## 2027-01-09, of 8726098

Two bugs, neither in the weighing, ranking or renaming. All of this was seen in the built page, in headless Chromium, with simulated mouse, keys and touch.

### What I tried

- **The proved rules,** against a separate model in exact fractions: 150 random notebooks, with 482 rounds and 14084 sheets, mixed both ways, on every scale, and up to the largest recipes and batch. Every weight, ≈ mark, total, refusal, shaded tile, pick and margin agreed.
- **Zoom:** 114 rounds laid out in the page, in chains. Each lay inside the last, and every blend that both had weighed out the same.
- **Typing:** odd amounts, batches, water settings and names, removing rows, and Escape and Ctrl+Z in dialogs.
- **Saved work:** replacing a notebook and getting it back, two tabs, a killed browser, saved notebooks that break the rules, and files that are cut short, doubled, nested or empty.
- **Painting and paper:** strokes that leave the triangle, double clicks, touch, and PDFs of buckets and corner batches.
- **Size:** with 100 rounds of 66 tiles and 90 materials, no step took over 0.6 s.

### Bugs

**1. A double click on a question's button paints the tile behind it, and can turn a failure into the safest blend.**
- Input: in a window of 1280 × 720, take a notebook of 21 tiles that has its three recipes and the default plate. Paint tile 10 Oxblood and Satin, so that it fails on color. Go to Choose and back to Paint, which leaves the usual brush. Pick Notebook, then New notebook, and double-click the middle of Cancel, with 80 or 250 ms between the clicks.
- Right answer: the notebook is as it was. She canceled, and README.md says that work isn't lost without a question.
- What it did: tile 10 went from #7c252b to the plate's #7fa89e, with no message, and stayed so after a reload. Choose gave 1-10 as the safest blend, and its bucket had no warning.
- The window's size decides which tile is hit, if any. "Delete round 2" does it too, in Paint. In the example, with round 2 laid out, a double click on Delete at 1024 × 768 recolored 1-21, and a double tap at 820 × 1180 recolored 1-27.

**2. With a very long title, "Save to a file" saves nothing.** This one is minor.
- Input: a title of 240 letters, or of 81 Japanese characters, and then Notebook, Save to a file.
- Right answer: a file. The page accepts the title, and a file is the only way to keep a notebook that's about to be replaced.
- What it did: no file appeared, and the page said nothing. Titles of 230 letters and of 78 Japanese characters were saved. A browser with a window may shorten the name or report the failure, and I couldn't try one.

### For the owner to decide

These are gaps that README.md or the claims allow. I tried each, and each could hurt. The worst is first.

1. **Should saving a glaze ask, if another tab has changed it meanwhile?** Open "Edit glaze A" on Silica 60 and Clay 40, and type only a name for the glaze. In a second tab, save A as Silica 55, Clay 40 and Tin 5. Save in the first. A is Silica 60 and Clay 40 again, nothing is said, and the second tab's Undo is off. In the same way, a material that was renamed to Flint goes back to Silica in A alone, so that one material becomes two.
2. **Should Undo ask before it drops a round whose sheets were printed?** In the example, lay out round 2, print it, press Undo, and lay out round 2 around 1-18. The paper's 2-1 is 50% A, and the page's 2-1 is 62.5% A. Delete warns that labels are used again, and Undo doesn't. Undo also unticks "These cups are weighed" without the question.
3. **Should "1,250" be refused as an amount?** It's saved as 1250, while "1,5" and "0,125" are refused. Someone who writes a decimal comma gets a thousand times what she meant, though Set up does show 1250.00.
4. **Should renames be able to swap two locked materials?** With the cups weighed, rename Silica to x, Clay to Silica, and x to Clay. The locked Silica 60 and Clay 40 now reads Clay 60 and Silica 40, and nothing asks.
5. **Should an invisible character count in a new name?** A pasted zero-width space is accepted as a whole name, which leaves a weight with no name on the sheets. After "Clay", it gets past the refusal of another material's name, and a locked sheet has two lines that read Clay.
6. **Are the other Limits in README.md still acceptable?** A palm that lands before the pen paints its tile. A #010101 tile fails against a black plate. The warning of an unreadable notebook goes at the first change. A bucket of 90 materials has no label on its last page.
