// One recipe as it's weighed.
import ../rules/sheets { Sheet, rough_percent }
import ../rules/weighing { Scale }
import ../words

pub view SheetCard(
  sheet: Sheet,
  scale: Scale,
  heading: Str = "Material",
  children: view(),
  footer: view() = view() {},
) {
  <article class="panel sheet" aria-label="Sheet {sheet.label}">
    <header><h2>{sheet.label}</h2><p class="hint">{words.mix(sheet.blend)}</p></header>
    children()
    <div class="line heading" aria-hidden="true">
      <span>{heading}</span><span>"Grams"</span><span>"So far"</span>
    </div>
    <ol>
      for i, line in sheet.lines key i {
        if not line.is_used { continue }
        <li class="line" class.rough={line.is_rough}>
          <span>"{line.name} "</span>
          <b>"{words.weight(line, scale)} "</b>
          <span class="so-far">{scale.show(line.running_total)}</span>
        </li>
      }
    </ol>
    footer()
  </article>
}

// Counts the weights that are marked ≈ on the sheets that are showing.
pub view MarkedWeightsWarning(sheets: [Sheet]) {
  count = sheets.sum(sheet => sheet.lines.count(line => line.is_rough))

  if count > 0 {
    <p class="alert warning">
      "Rounding moves {count.with_noun("weight", "weights")}, marked ≈, by more than {rough_percent}%. Use a larger batch or a finer scale."
    </p>
  }
}
