import icons { Icon }
import widgets/dialog
import widgets/shortcuts
import widgets/tabs
import widgets/toasts
import widgets/tooltips
import ./board/tile_art { Finishes }
import ./double_press { guard_double_presses }
import ./notebook_menu { NotebookMenu }
import ./place { Step }
import ./rounds { Rounds }
import ./rules/notebook { Notebook }
import ./steps/choose { ChooseStep }
import ./steps/paint { PaintStep }
import ./steps/setup { SetupStep }
import ./steps/weigh { WeighStep }
import ./store

type Shortcut = undo | redo

const commands = [
  shortcuts.Command { id: Shortcut.undo, label: "Undo", keys: "mod+z" },
  shortcuts.Command { id: Shortcut.redo, label: "Redo", keys: "mod+shift+z" },
]

view Page() {
  var listener = shortcuts.Listener()

  fn press(event: KeyEvent) {
    match @listener.press(event, commands) else return {
      :undo => store.step_back()
      :redo => store.step_forward()
    }
  }

  <div class="page" on.mount={guard_double_presses()} on.keydown={press(event)}>
    <TopBar/>
    if store.is_unreadable {
      <p class="alert warning" role="alert">
        "The notebook that was saved here couldn't be read, so this is "
        if store.has_older_copy { "an older copy." } else { "the example." }
      </p>
    }
    <nav class="screen-only">
      <tabs.Tabs
        id="steps"
        aria-label="Steps"
        items={Step.all}
        selected={place.step}
        on.select={place.show_step(value)}
      >
        view label(step) { {step.label} }
      </tabs.Tabs>
      <Rounds notebook={store.notebook}/>
    </nav>
    <main>
      <tabs.Panel id="steps">
        <OpenStep notebook={store.notebook} round={place.round}/>
      </tabs.Panel>
    </main>
    <Finishes/>
    <tooltips.Tooltips/>
    <toasts.ToastList/>
    <dialog.ConfirmDialog/>
  </div>
}

// A step starts afresh with each round, apart from Set up, where a recipe may be half typed.
view OpenStep(notebook: Notebook, round: Size) {
  identity = store.identity_of(notebook, round)

  match place.step {
    :setup => <SetupStep notebook={notebook}/>
    :weigh => <WeighStep key={identity} notebook={notebook} round={round}/>
    :paint => <PaintStep key={identity} notebook={notebook} round={round}/>
    :choose => <ChooseStep key={identity} notebook={notebook} round={round}/>
  }
}

view TopBar() {
  <header class="top-bar screen-only">
    <img src="/logo.svg" alt="" width="36" height="36"/>
    <hgroup>
      <h1>"Glaze Triangle Notebook"</h1>
      <p class="hint">{store.notebook.title}</p>
    </hgroup>
    <button
      class="ghost icon"
      aria-label="Undo"
      data-tip="Undo"
      disabled={not store.can_undo}
      on.click={store.step_back()}
    >
      <Icon name={icons.undo_2}/>
    </button>
    <button
      class="ghost icon"
      aria-label="Redo"
      data-tip="Redo"
      disabled={not store.can_redo}
      on.click={store.step_forward()}
    >
      <Icon name={icons.redo_2}/>
    </button>
    <NotebookMenu/>
  </header>
}
