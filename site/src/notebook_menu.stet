// Starts, saves and opens whole notebooks.
import browser
import icons { Icon }
import json
import widgets/menus
import widgets/toasts
import ./place { Step }
import ./questions { may_destroy }
import ./rules/bases { Bases }
import ./rules/example { example_notebook }
import ./rules/notebook { Notebook }
import ./store

// This gives 21 tiles in steps of 20%, which is the usual first triangle.
const first_divisions = 5

// What can take the notebook's place.
type Replacement = blank | same_glazes | example | file(Notebook)

var files_read = 0

pub view NotebookMenu() {
  <menus.Menu aria-label="Notebook">
    view label() {
      <Icon name={icons.notebook}/><span class="wide-only">"Notebook"</span>
    }
    <menus.MenuItem on.click={replace_with(:blank)}>"New notebook"</menus.MenuItem>
    <menus.MenuItem on.click={replace_with(:same_glazes)}>"New, with these glazes"</menus.MenuItem>
    <menus.MenuItem on.click={replace_with(:example)}>"Show the example"</menus.MenuItem>
    <menus.MenuItem on.click={download()}>"Save to a file"</menus.MenuItem>
    <menus.MenuItem on.click={Window.click_match("#notebook-file", 0)}>
      "Open a file…"
    </menus.MenuItem>
    if store.notebook.rounds.size > 1 {
      <menus.MenuItem on.click={remove_last_round()}>
        "Delete round {store.notebook.rounds.size}"
      </menus.MenuItem>
    }
  </menus.Menu>

  // A new key replaces the field, so that the same file can be chosen again.
  <input
    type="file"
    id="notebook-file"
    class="sr-only"
    aria-label="Notebook file"
    tabindex="-1"
    accept=".json"
    key={@files_read}
    on.change={for file in event.files { open_file(file) }}
  />
}

action replace_with(replacement: Replacement) {
  skip if running

  await ask_and_replace(replacement)
}

fn ask_and_replace(take replacement: Replacement) {
  leaving = store.newest()
  (notebook, step): (Notebook, Step) = match take replacement {
    :blank => (Notebook(Bases {}, first_divisions), :setup)
    :same_glazes => (with_same_glazes(leaving), :setup)
    :example => (example_notebook(), :choose)
    :file(opened) => (opened, :choose)
  }

  if leaving != example_notebook() {
    detail = "This browser keeps one notebook. To keep this one too, save it to a file first."
    if not await may_destroy("Replace this notebook?", "Replace", detail: detail) { return }
  }

  store.open(notebook)
  place.show_round(notebook.rounds.size - 1)
  place.show_step(step)
}

fn with_same_glazes(notebook: Notebook) -> Notebook {
  var fresh = Notebook(notebook.bases, first_divisions)
  fresh.target = notebook.target
  fresh
}

action open_file(file: File) {
  queue if running

  text = await Files.read_text(file)
  if text is some(contents) and json.try_decode<Notebook>(contents) is some(notebook) {
    await ask_and_replace(:file(notebook))
  } else {
    toasts.show("That file isn't a glaze notebook.", kind: :error)
  }

  // This comes last, since a question is withdrawn if the field that led to it is replaced.
  @files_read += 1
}

fn download() {
  name = if store.notebook.title.is_blank() { "Glaze notebook" } else { store.notebook.title }
  Files.download(File([json.encode(store.notebook)], "{name}.json"))
}

action remove_last_round() {
  skip if running

  number = store.notebook.rounds.size
  detail = "Its labels, from {number}-1 on, will be used again for the next round that you lay out. Set aside any tiles that bear them."
  if await may_destroy("Delete round {number} and its results?", "Delete", detail: detail) {
    store.change(it => it.remove_last_round())
  }
}
