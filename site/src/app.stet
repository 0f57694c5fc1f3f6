import icons { Icon }
import widgets/shortcuts
import widgets/tooltips
import ./board/tile_art { Finishes }
import ./steps/paint { PaintStep }
import ./store

type Shortcut = undo | redo

const commands = [
  shortcuts.Command { id: Shortcut.undo, label: "Undo", keys: "mod+z" },
  shortcuts.Command { id: Shortcut.redo, label: "Redo", keys: "mod+shift+z" },
]

view Page() {
  var listener = shortcuts.Listener()

  fn press(event: KeyEvent) {
    match @listener.press(event, commands) else return {
      :undo => store.step_back()
      :redo => store.step_forward()
    }
  }

  <div class="page" on.keydown={press(event)}>
    <TopBar/>
    if store.is_unreadable {
      <p class="alert warning" role="alert">
        "The notebook that was saved here couldn't be read, so this is the example."
      </p>
    }
    <main>
      <PaintStep notebook={store.notebook} round={0}/>
    </main>
    <Finishes/>
    <tooltips.Tooltips/>
  </div>
}

view TopBar() {
  <header class="top-bar screen-only">
    <img src="/logo.svg" alt="" width="36" height="36"/>
    <hgroup>
      <h1>"Glaze Triangle Notebook"</h1>
      <p class="hint">{store.notebook.title}</p>
    </hgroup>
    <button
      class="ghost icon"
      aria-label="Undo"
      data-tip="Undo"
      disabled={not store.can_undo}
      on.click={store.step_back()}
    >
      <Icon name={icons.undo_2}/>
    </button>
    <button
      class="ghost icon"
      aria-label="Redo"
      data-tip="Redo"
      disabled={not store.can_redo}
      on.click={store.step_forward()}
    >
      <Icon name={icons.redo_2}/>
    </button>
  </header>
}
