// An edit of one glaze, which another tab may have saved in the meantime.
import ./bases { Base }

// A part of the glaze, its name or its rows, was edited if `typed` and `opened` differ in it.
pub data GlazeEdit { opened: Base, typed: Base }

// Returns the saved glaze with just the edited parts put in.
pub fn GlazeEdit.laid_over(self, saved: Base) -> Base {
  // What was edited here is never lost.
  claim if @typed.name != @opened.name { result.name == @typed.name }
  claim if @typed.ingredients != @opened.ingredients { result.ingredients == @typed.ingredients }

  // A part that wasn't edited here stays as it's saved.
  claim if @typed.name == @opened.name { result.name == saved.name }
  claim if @typed.ingredients == @opened.ingredients { result.ingredients == saved.ingredients }

  // There's a clash just where something that another tab saved would be lost.
  claim @clashes_in_name(saved) == (saved.name != @opened.name and result.name != saved.name)
  claim @clashes_in_rows(saved)
    == (saved.ingredients != @opened.ingredients and result.ingredients != saved.ingredients)

  var merged = copy saved
  if @typed.name != @opened.name { merged.name = @typed.name }
  if @typed.ingredients != @opened.ingredients { merged.ingredients = @typed.ingredients }
  merged
}

pub fn GlazeEdit.clashes_in_name(self, saved: Base) -> Bool {
  all_differ(@opened.name, @typed.name, saved.name)
}

pub fn GlazeEdit.clashes_in_rows(self, saved: Base) -> Bool {
  all_differ(@opened.ingredients, @typed.ingredients, saved.ingredients)
}

fn all_differ<T: Equal>(one: T, two: T, three: T) -> Bool {
  one != two and two != three and one != three
}
