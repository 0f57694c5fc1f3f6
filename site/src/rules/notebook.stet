// Everything that's recorded while matching one plate.
import json { Json }
import unicode
import ./bases { Base, Bases, Ingredient, material_key }
import ./blend { Blend, Corner }
import ./mixing { Mixing }
import ./tile { Brush, Quality, Target, Tile, Verdict, has_quality, is_painted }
import ./triangle { Cell, Divisions, Triangle, Zoom }
import ./weighing { Batch }

// `round` counts from 0.
pub data TileId { round: Size, cell: Cell }

// Returns what to write on the back of the tile, such as "2-14".
pub fn TileId.label(self) -> Text { "{@round + 1}-{@cell.number()}" }

// One firing. `origin` is the earlier tile that it was laid out around.
pub data Round {
  triangle: Triangle,
  batch: Batch,
  mixing: Mixing = Mixing {},
  origin: TileId? = none,
  tiles: Map<Cell, Tile> = Map(),
}

pub fn Round.tile_at(self, cell: Cell) -> Tile { @tiles.get(cell) else Tile {} }

pub fn Round.is_blank(self) -> Bool { @tiles.all((_, tile) => tile.is_blank()) }

// Other files can't write the bases or the rounds, so only the functions here could change what a
// blend means. `is_weighed` says that the first round's cups have been weighed.
pub type Notebook {
  pub title: Text = "",
  pub target: Target = Target {},
  pub readonly bases: Bases,
  pub readonly rounds: List<Round>,
  pub readonly is_weighed: Bool = false,
} where rounds.size >= 1
  // A notebook that's read from a file, or from the browser, is refused unless it meets these too.
  claim @rounds[0].triangle.is_full() and @rounds[0].origin is none
  claim every index in 1..@rounds.size { stems_from_earlier(@rounds, index) }
  claim every round in @rounds {
    every cell, _ in round.tiles { round.triangle.has(cell) }
  }
  claim if @is_weighed { @bases.are_entered() }
  // The rest are about edits. Each holds for any method that it doesn't name, even a later one.
  // A result stays on the tile that it was painted on.
  claim every method except [paint, remove_last_round] { keeps_results(old @rounds, @rounds) }
  // Only ticking or unticking changes the weighed mark.
  claim every method except [set_weighed] { @is_weighed == old @is_weighed }
  // A tile keeps its blend, unless round 1 is resized, and a lock stops even that.
  claim every method except [resize_first_round] { keeps_blends(old @rounds, @rounds) }
  claim every method {
    if is_locked(old @is_weighed, old @rounds) { keeps_blends(old @rounds, @rounds) }
  }
  // A lock keeps each recipe that's been entered, though its materials may be renamed.
  claim every method except [rename_material] {
    if is_locked(old @is_weighed, old @rounds) { keeps_entered(old @bases, @bases) }
  }
  claim every method {
    if is_locked(old @is_weighed, old @rounds) {
      keeps_entered(old @bases, @bases) or differ_only_in_names(old @bases, @bases)
    }
  }

pub Notebook is Json

// Whether a round zooms in on a tile of an earlier one, and has that tile's blend too.
fn stems_from_earlier(rounds: [Round], index: Size) -> Bool {
  require index < rounds.size

  origin = rounds[index].origin else return false
  if origin.round >= index { return false }
  (inner, outer) = (rounds[index].triangle, rounds[origin.round].triangle)
  outer.has(origin.cell) and inner.refines(outer) and inner.has_blend(outer.blend_at(origin.cell))
}

pub fn Notebook.new(take bases: Bases, divisions: Divisions) -> Notebook {
  claim identical(result.bases, old bases) and result.rounds[0].triangle.divisions == divisions
  claim not result.has_results_or_later_rounds() and not result.is_weighed
  claim result.rounds[0].mixing == Mixing { way: :each_cup_dry, water: 80, spare: 10 }

  batch = Batch { size: 100, scale: :tenth }
  Notebook { bases, rounds: [Round { triangle: Triangle.full(divisions), batch }] }
}

pub fn Notebook.has(self, id: TileId) -> Bool {
  id.round < @rounds.size and @rounds[id.round].triangle.has(id.cell)
}

pub fn Notebook.blend_at(self, id: TileId) -> Blend {
  require @has(id)

  @rounds[id.round].triangle.blend_at(id.cell)
}

pub fn Notebook.tile_at(self, id: TileId) -> Tile {
  require @has(id)

  @rounds[id.round].tile_at(id.cell)
}

pub fn Notebook.verdict_at(self, id: TileId) -> Verdict {
  require @has(id)

  // A tile that was never painted is untested, whatever happened to its blend in another round.
  claim if not @rounds[id.round].tiles.has(id.cell) { result == :untested }

  @target.judge(@tile_at(id))
}

pub fn Notebook.tiles_of(self, round: Size) -> List<TileId> {
  require round < @rounds.size
  claim every id: TileId { result.has(id) == (id.round == round and @has(id)) }

  @rounds[round].triangle.cells().map(cell => TileId { round, cell })
}

pub fn Notebook.all_tiles(self) -> List<TileId> {
  claim every id: TileId { result.has(id) == @has(id) }

  var tiles = List<TileId>()
  for round in 0..@rounds.size { tiles.append(@tiles_of(round)) }

  tiles
}

// Returns the cells that are known to have a wanted quality.
pub fn Notebook.region(self, round: Size, quality: Quality) -> List<Cell> {
  require round < @rounds.size
  claim every cell: Cell {
    id = TileId { round, cell }
    result.has(cell) == (@has(id) and has_quality(@target, @tile_at(id), quality))
  }

  fired = @rounds[round]
  fired.triangle.cells().filter(it => @target.judge_quality(fired.tile_at(it), quality) == :success)
}

// Returns the cells where every quality's region overlaps.
pub fn Notebook.successes(self, round: Size) -> List<Cell> {
  require round < @rounds.size
  claim every cell: Cell {
    result.has(cell) == (every quality: Quality { @region(round, quality).has(cell) })
  }

  claim every cell in result { @rounds[round].tile_at(cell).is_recorded() }
  claim every cell: Cell {
    id = TileId { round, cell }
    result.has(cell) == (@has(id) and @verdict_at(id) == :success)
  }

  fired = @rounds[round]
  fired.triangle.cells().filter(it => @target.judge(fired.tile_at(it)) == :success)
}

// Returns the tiles of other rounds that have the same blend as this one.
pub fn Notebook.twins_of(self, id: TileId) -> List<TileId> {
  require @has(id)
  claim every other: TileId { result.has(other) == are_twins(self, id, other) }

  var twins = List<TileId>()
  for round, other in @rounds {
    invariant every twin: TileId {
      twins.has(twin) == (twin.round < round and are_twins(self, id, twin))
    }

    if round != id.round and other.triangle.cell_of(@blend_at(id)) is some(cell) {
      twins.push(TileId { round, cell })
    }
  }

  twins
}

// These are the locks that unticking the weighed cups doesn't lift.
pub fn Notebook.has_results_or_later_rounds(self) -> Bool {
  // So whatever locks the recipes can be seen, and can be erased or deleted.
  claim result == (@rounds.size > 1 or any id: TileId { @has(id) and not @tile_at(id).is_blank() })

  prove every cell, tile in @rounds[0].tiles {
    @has(TileId { round: 0, cell }) and @tile_at(TileId { round: 0, cell }) == tile
  }

  @rounds.size > 1 or not @rounds[0].is_blank()
}

// Whether round 1's tiles, and whichever recipes have been entered, are locked.
pub fn Notebook.has_any_lock(self) -> Bool {
  claim result == is_locked(@is_weighed, @rounds)

  @is_weighed or @has_results_or_later_rounds()
}

// Cups can't be marked as weighed while a recipe is missing, since there are no sheets yet.
pub fn Notebook.set_weighed(edit self, is_weighed: Bool) {
  spec has_recipes = every corner: Corner { not (old @bases).at(corner).ingredients.is_empty() }
  claim identical(self, Notebook { ..old self, is_weighed: is_weighed and has_recipes })

  @is_weighed = is_weighed and @bases.are_entered()
}

// A recipe that was never entered can still be filled in, for someone who paints first.
pub fn Notebook.is_recipe_locked(self, corner: Corner) -> Bool {
  @has_any_lock() and not @bases.at(corner).ingredients.is_empty()
}

// Whether saving this glaze would lock its recipe at once.
pub fn Notebook.would_lock(self, corner: Corner, base: Base) -> Bool {
  @has_any_lock() and not @is_recipe_locked(corner) and not base.ingredients.is_empty()
}

// What a locked recipe is locked by. Unticking the cups wouldn't lift the first, so that's the one
// that's given if both hold.
pub type RecipeLock = results_or_later_rounds | weighed_cups

// Fails if that would change a locked recipe. Its glaze can still be renamed.
pub fn Notebook.set_base(edit self, corner: Corner, base: Base) {
  spec recipe = (old @bases).at(corner).ingredients
  spec changes_recipe = not recipe.is_empty() and recipe != base.ingredients
  claim fails == (changes_recipe and is_locked(old @is_weighed, old @rounds))
  claim if succeeds { @bases.at(corner) == base } else { identical(self, old self) }
  claim if fails :results_or_later_rounds { @has_results_or_later_rounds() }
  claim if fails :weighed_cups { @is_weighed and not @has_results_or_later_rounds() }
  claim every other: Corner {
    other == corner or @bases.at(other) == (old @bases).at(other)
  }

  claim identical(self, Notebook { ..old self, bases: @bases })

  // A recipe locks just when that was foreseen, and then stays locked.
  spec was_locked = (old self).is_recipe_locked(corner)
  claim (old self).would_lock(corner, base) == (@is_recipe_locked(corner) and not was_locked)
  claim if was_locked { @is_recipe_locked(corner) }

  if @is_recipe_locked(corner) and base.ingredients != @bases.at(corner).ingredients {
    fail if @has_results_or_later_rounds() {
      RecipeLock.results_or_later_rounds
    } else {
      RecipeLock.weighed_cups
    }
  }

  @bases.at(corner) = base
}

pub type RenameRefusal = blank | missing | taken

// Joining two materials changes a recipe, so once those are locked, another's name is refused.
pub fn Notebook.rename_material(edit self, material: Str, typed: Str) {
  spec new_name = unicode.trim(typed)
  spec is_anothers =
    material_key(new_name) != material_key(material) and lists(old @bases, new_name)
  spec is_taken = is_anothers and is_locked(old @is_weighed, old @rounds)
  claim succeeds == (new_name != "" and lists(old @bases, material) and not is_taken)
  claim if fails { identical(self, old self) }
  claim identical(self, Notebook { ..old self, bases: @bases })
  claim if succeeds {
    every corner: Corner {
      is_renamed((old @bases).at(corner), @bases.at(corner), material, new_name)
    }
  }

  name = unicode.trim(typed)
  if not @bases.has_material(material) { fail RenameRefusal.missing }
  if name.is_empty() { fail RenameRefusal.blank }
  if @has_any_lock() and @bases.would_join(material, name) { fail RenameRefusal.taken }
  @bases = @bases.renamed(material, name)
}

// Does nothing under any lock, since results would then land on other blends.
pub fn Notebook.resize_first_round(edit self, divisions: Divisions) {
  claim if is_locked(old @is_weighed, old @rounds) {
    identical(self, old self)
  } else {
    @rounds[0].triangle.divisions == divisions and not @has_results_or_later_rounds()
  }

  claim changes_only_round(old self, self, 0) and @rounds[0].batch == old @rounds[0].batch
  claim @rounds[0].mixing == old @rounds[0].mixing

  if @has_any_lock() { return }
  @rounds[0] = Round { ..@rounds[0], triangle: Triangle.full(divisions), tiles: Map() }
}

pub fn Notebook.set_batch(edit self, round: Size, batch: Batch) {
  require round < @rounds.size
  claim keeps_recipes(old self, self)
  claim changes_only_round(old self, self, round)
  claim identical(@rounds[round], Round { ..old @rounds[round], batch })

  @rounds[round].batch = batch
}

pub fn Notebook.set_mixing(edit self, round: Size, mixing: Mixing) {
  require round < @rounds.size
  claim keeps_recipes(old self, self)
  claim changes_only_round(old self, self, round)
  claim identical(@rounds[round], Round { ..old @rounds[round], mixing })

  @rounds[round].mixing = mixing
}

pub fn Notebook.paint(edit self, id: TileId, brush: Brush) {
  require @has(id)
  claim keeps_recipes(old self, self)

  // The brush lands on this tile, and on no other, even one with the same blend.
  claim is_painted((old self).tile_at(id), @tile_at(id), brush)
  claim every other: TileId {
    if @has(other) and other != id { @tile_at(other) == (old self).tile_at(other) }
  }

  claim changes_only_round(old self, self, id.round)
  claim identical(@rounds[id.round], Round {
    ..old @rounds[id.round],
    tiles: @rounds[id.round].tiles,
  })

  var tile = @tile_at(id)
  tile.paint(brush)
  edit tiles = @rounds[id.round].tiles
  if tile.is_blank() { _ = tiles.swap_remove(id.cell) } else { tiles[id.cell] = tile }
}

// Adds a finer round around a tile, and returns the new tile that has the same blend.
pub fn Notebook.add_round(edit self, focus: TileId, zoom: Zoom, divisions: Divisions) -> TileId {
  require @has(focus)
  claim keeps_recipes(old self, self)

  // It adds the triangle that the plan showed, and changes nothing else.
  spec parent = old @rounds[focus.round]
  claim succeeds == (parent.triangle.zoom_in(focus.cell, zoom, divisions) returns _)
  claim if fails { identical(self, old self) }
  claim changes_only_rounds(old self, self)
  claim if succeeds {
    spec triangle = parent.triangle.zoom_in(focus.cell, zoom, divisions).0
    spec added = Round { triangle, batch: parent.batch, mixing: parent.mixing, origin: focus }
    identical(@rounds, old @rounds + [added])
  }

  claim if succeeds {
    result.round == old @rounds.size and @has(result) and @blend_at(result) == @blend_at(focus)
  }

  claim if succeeds {
    @rounds[result.round].triangle.is_inside(@rounds[focus.round].triangle)
  }

  // A new round inherits no results, even for the blends that were fired before.
  claim if succeeds {
    every id: TileId {
      if id.round == result.round and @has(id) { @verdict_at(id) == :untested }
    }
  }

  (triangle, cell) = @rounds[focus.round].triangle.zoom_in(focus.cell, zoom, divisions)
  (batch, mixing) = (@rounds[focus.round].batch, @rounds[focus.round].mixing)
  @rounds.push(Round { triangle, batch, mixing, origin: focus })
  TileId { round: @rounds.size - 1, cell }
}

// Only the last round can go, so that no tile's label ever changes. The first always stays.
pub fn Notebook.remove_last_round(edit self) {
  claim identical(@rounds, (old @rounds)[..max(old @rounds.size - 1, 1)])
  claim changes_only_rounds(old self, self)

  if @rounds.size > 1 { @rounds.pop() }
}

// Every tile that there was is still the same blend of the same bases.
spec fn keeps_recipes(before: Notebook, after: Notebook) -> Bool {
  identical(after.bases, before.bases)
    and after.rounds.size >= before.rounds.size
    and every i in 0..before.rounds.size { after.rounds[i].triangle == before.rounds[i].triangle }
}

spec fn are_twins(notebook: Notebook, one: TileId, other: TileId) -> Bool {
  one.round != other.round
    and notebook.has(one)
    and notebook.has(other)
    and notebook.blend_at(one) == notebook.blend_at(other)
}

spec fn result_at(rounds: [Round], id: TileId) -> Tile {
  if id.round < rounds.size { rounds[id.round].tile_at(id.cell) } else { Tile {} }
}

// Weighed cups, a result and a second round are the three locks.
spec fn is_locked(is_weighed: Bool, rounds: [Round]) -> Bool {
  is_weighed or has_results(rounds) or rounds.size > 1
}

spec fn has_results(rounds: [Round]) -> Bool {
  any id: TileId { not result_at(rounds, id).is_blank() }
}

// Every result that there was is still on its tile, and no other tile has gained one.
spec fn keeps_results(before: [Round], after: [Round]) -> Bool {
  every id: TileId { result_at(after, id) == result_at(before, id) }
}

// Each round that's still there has the same blends.
spec fn keeps_blends(before: [Round], after: [Round]) -> Bool {
  every i in 0..min(before.size, after.size) { after[i].triangle == before[i].triangle }
}

spec fn keeps_entered(before: Bases, after: Bases) -> Bool {
  every corner: Corner {
    recipe = before.at(corner).ingredients
    recipe.is_empty() or after.at(corner).ingredients == recipe
  }
}

// Each recipe has the same amounts in the same places, and two rows, of one glaze or of two, are
// the same material just if they were before.
spec fn differ_only_in_names(before: Bases, after: Bases) -> Bool {
  has_same_amounts = every corner: Corner {
    (rows, later) = (before.at(corner).ingredients, after.at(corner).ingredients)
    later.size == rows.size and every i, row in rows { later[i].amount == row.amount }
  }

  has_same_amounts and every one: Corner {
    every other: Corner {
      every i, row in before.at(one).ingredients {
        every j, other_row in before.at(other).ingredients {
          are_one_material(after.at(one).ingredients[i], after.at(other).ingredients[j])
            == are_one_material(row, other_row)
        }
      }
    }
  }
}

spec fn are_one_material(row: Ingredient, other: Ingredient) -> Bool {
  material_key(row.name) == material_key(other.name)
}

spec fn lists(bases: Bases, material: Str) -> Bool {
  any corner: Corner {
    any row in bases.at(corner).ingredients { material_key(row.name) == material_key(material) }
  }
}

// Every row of the material has the new name, and nothing else about the glaze has changed.
spec fn is_renamed(before: Base, after: Base, material: Str, name: Str) -> Bool {
  after.name == before.name
    and after.ingredients.size == before.ingredients.size
    and every i, row in before.ingredients {
      is_chosen = material_key(row.name) == material_key(material)
      after.ingredients[i].amount == row.amount
        and after.ingredients[i].name == (if is_chosen { name } else { row.name })
    }
}

spec fn changes_only_rounds(before: Notebook, after: Notebook) -> Bool {
  after.title == before.title and after.target == before.target and after.bases == before.bases
}

spec fn changes_only_round(before: Notebook, after: Notebook, round: Size) -> Bool {
  changes_only_rounds(before, after)
    and after.rounds.size == before.rounds.size
    and every i in 0..before.rounds.size {
      i == round or identical(after.rounds[i], before.rounds[i])
    }
}
