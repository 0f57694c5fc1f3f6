// The box that says that round 1's cups are weighed, and the printing that ticks it.
import icons { Icon }
import ../questions { may_destroy }
import ../store

pub view WeighedBox(is_weighed: Bool) {
  <label class="weighed">
    <input
      type="checkbox"
      checked={is_weighed}
      on.change={if checked { mark_weighed() } else { ask_to_untick() }}
    />
    "These cups are weighed"
  </label>
}

// This hears the browser's own Print too.
pub view PrintButton(round: Size, has_sheets: Bool) {
  task hear_printing {
    loop {
      await Window.wait_for(["beforeprint"])
      mark_printed()
    }
  }

  // A page isn't told whether printing was canceled, so this is done as it begins.
  fn mark_printed() {
    if round == 0 and has_sheets { mark_weighed() }
  }

  fn print_sheets() {
    mark_printed()
    Window.print()
  }

  <button class="primary" disabled={not has_sheets} on.click={print_sheets()}>
    <Icon name={icons.printer}/>"Print sheets"
  </button>
}

fn mark_weighed() { store.change(it => it.set_weighed(true)) }

action ask_to_untick() {
  skip if running

  detail = "If you then change a recipe or the number of tiles, cups that are already weighed may no longer match their labels."
  if await may_destroy("Mark these cups as not weighed?", "Untick", detail: detail) {
    store.change(it => it.set_weighed(false))
  }
}
