// How the page puts blends and results into words.
import ./rules/blend { Blend, whole }
import ./rules/notebook { Notebook, TileId }
import ./rules/picks { Pick }
import ./rules/sheets { Line }
import ./rules/tile { Target, Tile }
import ./rules/weighing { Scale }

// Gives up to two decimals, which tells the closest tiles apart.
pub fn percent(parts: Int) -> Text { "{(F64(parts) * 100.0 / F64(whole)).round_to(2)}%" }

pub fn mix(blend: Blend) -> Text {
  "A {percent(blend.a)} · B {percent(blend.b)} · C {percent(blend.c)}"
}

pub fn results(tile: Tile) -> Text {
  if tile.is_blank() { return "untested" }
  color = tile.color.map(it => "#{(it.rgba >> 8).hex(6)}") else "no color yet"
  surface: Text = tile.surface?.name else "no surface yet"
  ([color, surface] + tile.faults.map(fault => "{fault.name}")).join(", ")
}

pub fn verdict(target: Target, tile: Tile) -> Text {
  match target.judge(tile) {
    :success => "Has every wanted quality."
    :failure => "Failed: {shortcomings(target, tile).join(", ")}."
    :untested if tile.is_blank() => "Untested."
    :untested if tile.color is none => "Untested until its color is painted."
    :untested => "Untested until its surface is painted."
  }
}

// Says why a tile is a reason to doubt the selected one, which it may be itself.
pub fn doubt(notebook: Notebook, selected: TileId, id: TileId) -> Text {
  if notebook.verdict_at(id) == :untested { return "Tile {id.label()} is untested." }
  why = shortcomings(notebook.target, notebook.tile_at(id)).join(", ")
  if id == selected {
    "Tile {id.label()} failed: {why}."
  } else {
    "The same blend failed as {id.label()}: {why}."
  }
}

fn shortcomings(target: Target, tile: Tile) -> List<Text> {
  var found = List<Text>()
  if target.judge_quality(tile, :color) == :failure { found.push("wrong color") }
  if target.judge_quality(tile, :surface) == :failure { found.push("wrong surface") }
  found + tile.faults.map(fault => "{fault.name}")
}

pub fn margin(pick: Pick) -> Text {
  match pick.nearest_failure {
    some((id, 0)) => "The same blend failed as {id.label()}"
    some((_, distance)) if distance == pick.margin => "{percent(distance)} from any failure"
    _ if pick.margin == whole => "Nothing has failed"
    _ => "{percent(pick.margin)} from untested blends"
  }
}

pub fn weight(line: Line, scale: Scale) -> Text {
  if not line.is_used { return "–" }
  if line.is_rough { "≈{scale.show(line.weight)}" } else { scale.show(line.weight) }
}

expect mix(Blend { a: whole / 8, b: whole / 3, c: whole * 13 / 24 })
  == "A 12.5% · B 33.33% · C 54.17%"

expect results(Tile { surface: :dry, faults: [:crazing] }) == "no color yet, dry, crazing"
