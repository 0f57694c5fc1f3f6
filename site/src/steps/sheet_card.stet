// One recipe as it's weighed, and the fields that say how much to make.
import ../rules/sheets { Sheet, rough_percent }
import ../rules/weighing { BatchSize, Scale }
import ../words

pub view SheetCard(
  sheet: Sheet,
  scale: Scale,
  heading: Str = "Material",
  children: view(),
  footer: view() = view() {},
) {
  <article class="panel sheet" aria-label="Sheet {sheet.label}">
    <header><h2>{sheet.label}</h2><p class="hint">{words.mix(sheet.blend)}</p></header>
    children()
    <div class="line heading" aria-hidden="true">
      <span>{heading}</span><span>"Grams"</span><span>"So far"</span>
    </div>
    <ol>
      for i, line in sheet.lines key i {
        if not line.is_used { continue }
        <li class="line" class.rough={line.is_rough}>
          <span>"{line.name} "</span>
          <b>"{words.weight(line, scale)} "</b>
          <span class="so-far">{scale.show(line.running_total)}</span>
        </li>
      }
    </ol>
    footer()
  </article>
}

pub view RoughWarning(sheets: [Sheet]) {
  count = sheets.sum(sheet => sheet.lines.count(line => line.is_rough))

  if count > 0 {
    <p class="alert warning">
      "Rounding moves {count.with_noun("weight", "weights")}, marked ≈, by more than {rough_percent}%. Use a larger batch or a finer scale."
    </p>
  }
}

pub view BatchFields(edit size: BatchSize?, edit scale: Scale, on.settle) {
  <form class="field-pair" on.change={on.settle()} on.submit={on.settle()}>
    <label>"Dry batch in grams" <input inputmode="decimal" value={edit @size}/></label>
    <label>
      "Scale reads to"
      <select value={edit @scale}>
        for choice in Scale.all {
          <option value={choice.name}>"{choice.show(choice.step)} g"</option>
        }
      </select>
    </label>
  </form>
}

// Says why these two don't make a batch.
pub view BatchProblem(size: BatchSize?, scale: Scale) {
  <p class="alert danger" role="alert">
    if size is some(grams) {
      "Steps of {scale.show(scale.step)} g can't add up to {grams} g. Change the batch or the scale."
    } else {
      "Enter a batch from 1 to 100000 g, with at most two decimals."
    }
  </p>
}
