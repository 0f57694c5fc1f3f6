// What came out of the kiln, and whether it's what was wanted.
import colors { Color }
import json { Json }

pub table Surface | label: Str {
  gloss           | "Gloss"
  satin           | "Satin"
  matte           | "Matte"
  dry             | "Dry"
}

pub table Fault | label: Str {
  crazing       | "Crazing"
  pinholes      | "Pinholes"
  crawling      | "Crawling"
  blisters      | "Blisters"
  running       | "Running"
  shivering     | "Shivering"
}

pub data Tile { color: Color? = none, surface: Surface? = none, faults: List<Fault> = [] }
pub Tile is Json

pub fn Tile.is_blank(self) -> Bool {
  claim result == (self == Tile {})

  @color is none and @surface is none and @faults.is_empty()
}

pub fn Tile.is_recorded(self) -> Bool { @color is not none and @surface is not none }

pub type Brush = color(Color) | surface(Surface) | fault(Fault) | no_faults | eraser

// A second coat changes nothing, so a stroke may cross a tile as often as it likes.
pub fn Tile.paint(edit self, brush: Brush) {
  claim is_painted(old self, self, brush)

  match brush {
    :color(color) => @color = color
    :surface(surface) => @surface = surface
    :fault(fault) => if not @faults.has(fault) { @faults.push(fault) }
    :no_faults => @faults.clear()
    :eraser => self = Tile {}
  }
}

// Each brush changes the one thing that it names, and the eraser takes off everything.
pub spec fn is_painted(before: Tile, after: Tile, brush: Brush) -> Bool {
  match brush {
    :color(color) => after == Tile { ..before, color }
    :surface(surface) => after == Tile { ..before, surface }
    :fault(added) => after.color == before.color
      and after.surface == before.surface
      and every fault: Fault {
        after.faults.has(fault) == (fault == added or before.faults.has(fault))
      }
    :no_faults => after == Tile { ..before, faults: [] }
    :eraser => after == Tile {}
  }
}

pub type Tolerance = Int where 1 <= it <= 20

// The plate to match. Any of its `surfaces` will do.
pub data Target {
  color: Color = colors.rgb(0x7f, 0xa8, 0x9e),
  tolerance: Tolerance = 6,
  surfaces: List<Surface> = [:satin],
}

pub Target is Json

// Returns a color's distance from the plate's in Oklab, where black is 100 from white. It's rounded
// as the page shows it, so that a verdict never disagrees with the number beside it.
pub fn Target.color_gap(self, color: Color) -> F64 {
  (wanted, got) = (@color.to_oklab(), color.to_oklab())
  ((wanted.0 - got.0).hypot(wanted.1 - got.1).hypot(wanted.2 - got.2) * 1000.0).round() / 10.0
}

pub fn Target.accepts(self, color: Color) -> Bool { @color_gap(color) <= F64(@tolerance) }

pub table Quality | label: Str {
  color           | "Right color"
  surface         | "Right surface"
  sound           | "No faults"
}

pub type Verdict = success | failure | untested

// Having no faults painted on it only says something about a tile that has been fully recorded.
pub fn Target.judge_quality(self, tile: Tile, quality: Quality) -> Verdict {
  claim if tile.is_blank() { result == :untested }
  claim (result == :success) == has_quality(self, tile, quality)

  is_met = match quality {
    :color => @accepts(tile.color else return :untested)
    :surface => @surfaces.has(tile.surface else return :untested)
    :sound if tile.faults.is_empty() and not tile.is_recorded() => return :untested
    :sound => tile.faults.is_empty()
  }

  if is_met { :success } else { :failure }
}

pub spec fn has_quality(target: Target, tile: Tile, quality: Quality) -> Bool {
  match quality {
    :color => tile.color is some(color) and target.accepts(color)
    :surface => tile.surface is some(surface) and target.surfaces.has(surface)
    :sound => tile.color is not none and tile.surface is not none and tile.faults.is_empty()
  }
}

// One bad quality makes a failure, even if the rest aren't painted yet.
pub fn Target.judge(self, tile: Tile) -> Verdict {
  spec is_wrong_color = tile.color is some(color) and not @accepts(color)
  spec is_wrong_surface = tile.surface is some(surface) and not @surfaces.has(surface)
  claim (result == :failure) == (is_wrong_color or is_wrong_surface or not tile.faults.is_empty())
  claim (result == :success)
    == (result != :failure and tile.color is not none and tile.surface is not none)

  verdicts = Quality.all.map(quality => @judge_quality(tile, quality))
  if verdicts.has(:failure) { return :failure }
  if verdicts.has(:untested) { :untested } else { :success }
}
