// A button for each round, with a map of where it lies in the first triangle.
import ./board/layout
import ./place
import ./rules/notebook { Notebook }
import ./words

pub view Rounds(notebook: Notebook) {
  full = notebook.rounds[0].triangle

  <div class="rounds" role="group" aria-label="Rounds">
    for index, round in notebook.rounds key index {
      <button
        class="plain option"
        aria-label="Round {index + 1}"
        aria-pressed={index == place.round}
        on.click={place.show_round(index)}
      >
        <svg viewBox="0 0 {layout.width} {layout.height}" aria-hidden="true">
          <path class="whole" d={layout.frame(full, full)}/>
          <path class="part" d={layout.frame(full, round.triangle)}/>
        </svg>
        <span>
          <b>"Round {index + 1}"</b>
          <span class="hint">
            "{words.percent(round.triangle.spacing)} steps"
            if round.origin is some(origin) { " around {origin.label()}" }
          </span>
        </span>
      </button>
    }
  </div>
}
