// The notebook as it's saved in this browser, with Undo and Redo.
//
// A tab that the browser has frozen misses the others' saves. So `notebook` is only what this tab
// shows, and a handler that has something to check before it saves asks for `newest()`. Whatever
// saves here catches up first.
import page
import storage
import extra/undo
import ./rules/example { example_notebook }
import ./rules/notebook { Notebook }
import ./rules/triangle { Triangle }

// All that Undo puts back. With its `opening`, a step back into a notebook that was replaced counts
// as another notebook, and not as an edit of this one.
pub type Version { notebook: Notebook, opening: Text }

// Tells a round from any other that has had its number, which can pass to other blends or to
// another notebook. There's no triangle if the round has been deleted.
pub type RoundIdentity { opening: Text, round: Size, triangle: Triangle? }

var history = undo.History<Version>.new(max_steps: 200)

// Earlier versions of the page kept the notebook here. It's used until the first change is saved.
live earlier = storage.slot("notebook", example_notebook())

// Only `:unsent` outlasts a crash. Undo mustn't take back another tab's work.
live saved =
  storage.slot("notebook", @earlier.value, area: :unsent, on.outside_change: @history.clear())

live saved_opening = storage.slot("opening", "", shows_notice: false)

pub live notebook = @saved.value

// This changes when one notebook takes another's place, in any tab, and not when one is edited.
live opening = @saved_opening.value

pub live is_unreadable = @saved.is_unreadable or (@saved.found is none and @earlier.is_unreadable)
pub live has_older_copy = @earlier.found is not none
pub live can_undo = @history.can_undo()
pub live can_redo = @history.can_redo()

fn catch_up() {
  @saved.read_again()
  @saved_opening.read_again()
}

task catch_up_when_shown {
  loop {
    await Window.wait_for(["visibilitychange"])
    catch_up()
  }
}

// Returns the notebook as any tab last saved it, which this one then shows.
pub fn newest() -> Notebook {
  catch_up()
  @notebook
}

// Returns what this tab shows, without catching up.
pub fn shown_version() -> Version { Version { notebook: @notebook, opening: @opening } }

// Whether any tab has changed or replaced the notebook, heard of or not.
pub fn has_changed_since(version: Version) -> Bool {
  catch_up()
  shown_version() != version
}

// Returns whether anything changed. With `joins_last`, Undo takes this back along with the change
// before it.
pub fn change(make_change: pure fn(edit Notebook), joins_last: Bool = false) -> ignorable Bool {
  catch_up()
  apply(make_change, joins_last)
}

// Identifies a round of `shown`, the notebook as this tab drew it.
pub fn identity_of(shown: Notebook, round: Size) -> RoundIdentity {
  RoundIdentity(@opening, shown, round)
}

fn RoundIdentity.new(opening: Text, notebook: Notebook, round: Size) -> RoundIdentity {
  RoundIdentity { opening, round, triangle: notebook.rounds.get(round)?.triangle }
}

// Changes a round of `shown`, but only if it's still the same round once this tab has caught up.
pub fn change_round(
  shown: Notebook,
  round: Size,
  make_change: pure fn(edit Notebook),
  joins_last: Bool = false,
) -> ignorable Bool {
  drawn = identity_of(shown, round)
  catch_up()

  // A change is run again if another tab saves meanwhile, so it can't read a var.
  newest_opening = copy @opening
  apply(it => {
    if RoundIdentity(newest_opening, it, round) == drawn { make_change(edit it) }
  }, joins_last)
}

fn apply(make_change: pure fn(edit Notebook), joins_last: Bool) -> Bool {
  before = shown_version()
  @saved.change(make_change)
  if @notebook == before.notebook { return false }

  // A change that has been undone is no longer there to join.
  if not joins_last or @history.can_redo() { @history.record(before) }
  true
}

pub fn open(next: Notebook) {
  change(it => it = copy next)
  @saved_opening.set(page.uuid())
}

pub fn step_back() {
  catch_up()
  var version = shown_version()
  if @history.undo(edit version) { restore(version) }
}

pub fn step_forward() {
  catch_up()
  var version = shown_version()
  if @history.redo(edit version) { restore(version) }
}

fn restore(version: Version) {
  @saved.set(version.notebook)
  @saved_opening.set(version.opening)
}
