// Which round and step this tab is showing. That lasts through a reload.
import json { Json }
import storage
import ./store

pub table Step | label: Str {
  setup        | "Set up"
  weigh        | "Weigh"
  paint        | "Paint"
  choose       | "Choose"
}

// With no `round`, the latest one shows.
data Place { step: Step = :choose, round: Size? = none }
Place is Json

live saved = storage.slot("place", Place {}, area: :session, shows_notice: false)
live last_round: Size = store.notebook.rounds.size - 1

pub live step = @saved.value.step

// Undo, or another tab, may have taken away the round that was open.
pub live round: Size = min(@saved.value.round else @last_round, @last_round)

pub fn show_step(next: Step) { @saved.change(it => it.step = next) }

pub fn show_round(next: Size) { @saved.change(it => it.round = next) }
