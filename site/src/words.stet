// How the page puts blends and results into words.
import ./rules/blend { Blend, whole }
import ./rules/tile { Tile }

// Gives up to two decimals, which tells the closest tiles apart.
pub fn percent(parts: Int) -> Text { "{(F64(parts) * 100.0 / F64(whole)).round_to(2)}%" }

pub fn mix(blend: Blend) -> Text {
  "A {percent(blend.a)} · B {percent(blend.b)} · C {percent(blend.c)}"
}

pub fn results(tile: Tile) -> Text {
  if tile.is_blank() { return "untested" }
  color = tile.color.map(it => "#{(it.rgba >> 8).hex(6)}") else "no color yet"
  surface: Text = tile.surface?.name else "no surface yet"
  ([color, surface] + tile.faults.map(fault => "{fault.name}")).join(", ")
}

expect mix(Blend { a: whole / 8, b: whole / 3, c: whole * 13 / 24 })
  == "A 12.5% · B 33.33% · C 54.17%"

expect results(Tile { surface: :dry, faults: [:crazing] }) == "no color yet, dry, crazing"
