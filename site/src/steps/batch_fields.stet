// The fields that say how much to make, for a round's cups or for a bucket.
import ../rules/weighing { BatchSize, Scale }

pub view BatchFields(edit size: BatchSize?, edit scale: Scale, on.settle) {
  <form class="field-pair" on.change={on.settle()} on.submit={on.settle()}>
    <label>"Dry batch in grams" <input inputmode="decimal" value={edit @size}/></label>
    <label>
      "Scale reads to"
      <select value={edit @scale}>
        for choice in Scale.all {
          <option value={choice.name}>"{choice.show(choice.step)} g"</option>
        }
      </select>
    </label>
  </form>
}

// Says why these two don't make a batch.
pub view BatchProblem(size: BatchSize?, scale: Scale) {
  <p class="alert danger" role="alert">
    if size is some(grams) {
      "Steps of {scale.show(scale.step)} g can't add up to {grams} g. Change the batch or the scale."
    } else {
      "Enter a batch from 1 to 100000 g, with at most two decimals."
    }
  </p>
}
