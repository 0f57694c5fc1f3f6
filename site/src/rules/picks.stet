// Ranks a round's successes by how far they are from anything that isn't known to work.
import ./blend { Blend, whole }
import ./notebook { Notebook, TileId }
import ./triangle { Triangle }

// A tile to keep away from. If it isn't a failure, it's untested.
pub data Hazard { id: TileId, blend: Blend, is_failure: Bool }

// `margin` is the distance to the nearest hazard, or to the untried blends just past the triangle's
// edge. `crowding` counts the hazards that are that near.
pub data Pick { id: TileId, margin: Int, crowding: Int, nearest_failure: (TileId, Int)? }

// Returns the failures of every round, and the untested tiles of this one.
pub fn hazards(notebook: Notebook, round: Size) -> List<Hazard> {
  claim every id: TileId {
    if is_hazard(notebook, round, id) {
      any hazard in result { hazard.blend == notebook.blend_at(id) }
    }
  }

  claim every hazard in result {
    is_hazard(notebook, round, hazard.id)
      and hazard.blend == notebook.blend_at(hazard.id)
      and hazard.is_failure == is_failure(notebook, hazard.id)
  }

  claim every id: TileId {
    if is_hazard(notebook, round, id) {
      any hazard in result { hazard.id == id }
    }
  }

  notebook.all_tiles().filter(id => is_hazard(notebook, round, id)).map(id => Hazard {
    id,
    blend: notebook.blend_at(id),
    is_failure: notebook.verdict_at(id) == :failure,
  })
}

fn is_hazard(notebook: Notebook, round: Size, id: TileId) -> Bool {
  notebook.has(id) and match notebook.verdict_at(id) {
    :failure => true
    :untested => id.round == round
    :success => false
  }
}

// Returns the round's successes, with the safest first.
pub fn rank(notebook: Notebook, round: Size) -> List<Pick> {
  require round < notebook.rounds.size

  // Only a tile that was tested, and had every wanted quality, is ever picked. Every such tile is.
  claim every pick in result { is_success(notebook, round, pick.id) }
  claim every id: TileId {
    if is_success(notebook, round, id) {
      any pick in result { pick.id == id }
    }
  }

  // No failure and no untested tile lies inside a pick's margin, and wider margins come first.
  claim every pick in result { is_clear(notebook, round, pick) }
  claim every i in 1..result.size { result[i - 1].margin >= result[i].margin }

  // Nor does a margin take in a blend past the triangle's edge. It's as wide as all that allows.
  claim every pick in result { stays_inside(notebook, round, pick) }
  claim every pick in result { is_widest(notebook, round, pick) }

  // A pick names its nearest failure in any round, and that settles a tie before crowding does.
  claim every pick in result { has_nearest_failure(notebook, pick) }
  claim every i in 1..result.size { is_tie_settled(result[i - 1], result[i]) }

  known = hazards(notebook, round)
  successes = notebook.tiles_of(round).filter(id => notebook.verdict_at(id) == :success)
  var picks = successes.map(id => measure(notebook, id, known))
  prove every pick in picks { has_nearest_failure(notebook, pick) }
  picks.sort_by(
    pick => (-pick.margin, -pick.failure_distance(), pick.crowding, color_rank(notebook, pick.id))
  )
  picks
}

fn measure(notebook: Notebook, id: TileId, known: [Hazard]) -> Pick {
  require notebook.has(id)
  claim result.id == id
  spec center = notebook.blend_at(id)
  claim every hazard in known { result.margin <= center.distance_to(hazard.blend) }
  claim stays_inside(notebook, id.round, result)
  claim result.margin == whole
    or ends_at_edge(notebook.rounds[id.round].triangle, center, result.margin)
    or any hazard in known { center.distance_to(hazard.blend) == result.margin }
  claim result.crowding == known.count(hazard => center.distance_to(hazard.blend) == result.margin)
  claim result.nearest_failure == nearest_failure(center, known)

  blend = notebook.blend_at(id)
  distances = known.map(hazard => blend.distance_to(hazard.blend))
  margin =
    min(distances.min() else whole, distance_past_edge(notebook.rounds[id.round].triangle, blend))
  Pick {
    id,
    margin,
    crowding: distances.count(it => it == margin),
    nearest_failure: nearest_failure(blend, known),
  }
}

fn nearest_failure(blend: Blend, known: [Hazard]) -> (TileId, Int)? {
  claim every hazard in known {
    if hazard.is_failure {
      result is some((_, gap)) and gap <= blend.distance_to(hazard.blend)
    }
  }

  claim if result is some((id, gap)) {
    any hazard in known {
      hazard.is_failure and hazard.id == id and blend.distance_to(hazard.blend) == gap
    }
  }

  nearest = try known.filter(it => it.is_failure).min_by(it => blend.distance_to(it.blend))
  (nearest.id, Int(blend.distance_to(nearest.blend)))
}

// Returns how far it is to the first row of blends outside the triangle. There's nothing beyond a
// side that has none of a base.
fn distance_past_edge(triangle: Triangle, blend: Blend) -> Int {
  proved require triangle.has_blend(blend)
  claim every other: Blend {
    if is_past_edge(triangle, other) { result <= blend.distance_to(other) }
  }

  claim result == whole or ends_at_edge(triangle, blend, result)

  prove every other: Blend {
    if is_past_edge(triangle, other) {
      other.a <= triangle.least_a - triangle.spacing
        or other.b <= triangle.least_b - triangle.spacing
        or other.c <= triangle.least_c - triangle.spacing
    }
  }

  proof each_open_side_has_a_row_past_it(triangle, blend)
  sides = [(triangle.least_a, blend.a), (triangle.least_b, blend.b), (triangle.least_c, blend.c)]
  open_sides = sides.filter(((least, _)) => least > 0)
  open_sides.map(((least, parts)) => parts - least + triangle.spacing).min() else whole
}

fn Pick.failure_distance(self) -> Int { @nearest_failure?.1 else whole }

fn color_rank(notebook: Notebook, id: TileId) -> u64 {
  color = notebook.tile_at(id).color else panic("a success has a color")
  notebook.target.color_gap(color).ordered_bits()
}

spec fn is_success(notebook: Notebook, round: Size, id: TileId) -> Bool {
  id.round == round and notebook.has(id) and notebook.verdict_at(id) == :success
}

spec fn is_clear(notebook: Notebook, round: Size, pick: Pick) -> Bool {
  notebook.has(pick.id) and every id: TileId {
    if notebook.has(id)
        and notebook.blend_at(pick.id).distance_to(notebook.blend_at(id)) < pick.margin {
      notebook.verdict_at(id) != :failure
        and (id.round != round or notebook.verdict_at(id) == :success)
    }
  }
}

spec fn is_failure(notebook: Notebook, id: TileId) -> Bool {
  notebook.has(id) and notebook.verdict_at(id) == :failure
}

spec fn distance(notebook: Notebook, one: TileId, other: TileId) -> Int {
  require notebook.has(one) and notebook.has(other)

  notebook.blend_at(one).distance_to(notebook.blend_at(other))
}

// Whether a blend would be a tile if the triangle's rows went on past its edges.
spec fn is_past_edge(triangle: Triangle, blend: Blend) -> Bool {
  triangle.is_on_grid(blend) and not triangle.covers(blend)
}

spec fn ends_at_edge(triangle: Triangle, center: Blend, margin: Int) -> Bool {
  any blend: Blend {
    is_past_edge(triangle, blend) and center.distance_to(blend) == margin
  }
}

spec fn stays_inside(notebook: Notebook, round: Size, pick: Pick) -> Bool {
  round < notebook.rounds.size and notebook.has(pick.id) and every blend: Blend {
    if is_past_edge(notebook.rounds[round].triangle, blend) {
      pick.margin <= notebook.blend_at(pick.id).distance_to(blend)
    }
  }
}

// Something lies right at the margin, unless that's as wide as any two blends can be apart.
spec fn is_widest(notebook: Notebook, round: Size, pick: Pick) -> Bool {
  if round >= notebook.rounds.size or not notebook.has(pick.id) { return false }
  is_at_tile = any id: TileId {
    notebook.has(id)
      and distance(notebook, pick.id, id) == pick.margin
      and (is_failure(notebook, id) or (id.round == round and notebook.verdict_at(id) == :untested))
  }

  is_at_tile
    or ends_at_edge(notebook.rounds[round].triangle, notebook.blend_at(pick.id), pick.margin)
    or pick.margin == whole
}

spec fn has_nearest_failure(notebook: Notebook, pick: Pick) -> Bool {
  notebook.has(pick.id) and match pick.nearest_failure {
    none => every id: TileId { not is_failure(notebook, id) }
    some((nearest, gap)) => is_failure(notebook, nearest)
      and gap == distance(notebook, pick.id, nearest)
      and every id: TileId {
        if is_failure(notebook, id) { gap <= distance(notebook, pick.id, id) }
      }
  }
}

spec fn is_tie_settled(first: Pick, second: Pick) -> Bool {
  (one, other) = (first.nearest_failure?.1 else whole, second.nearest_failure?.1 else whole)
  first.margin != second.margin
    or one > other
    or (one == other and first.crowding <= second.crowding)
}

proof fn each_open_side_has_a_row_past_it(triangle: Triangle, blend: Blend) {
  require triangle.has_blend(blend)

  spec (to_a, to_b, to_c) = (
    blend.a - triangle.least_a + triangle.spacing,
    blend.b - triangle.least_b + triangle.spacing,
    blend.c - triangle.least_c + triangle.spacing,
  )
  claim if triangle.least_a > 0 { ends_at_edge(triangle, blend, to_a) }
  claim if triangle.least_b > 0 { ends_at_edge(triangle, blend, to_b) }
  claim if triangle.least_c > 0 { ends_at_edge(triangle, blend, to_c) }

  if triangle.least_a > 0 {
    past = Blend { ..blend, a: blend.a - to_a, b: blend.b + to_a }
    prove is_past_edge(triangle, past) and blend.distance_to(past) == to_a
  }

  if triangle.least_b > 0 {
    past = Blend { ..blend, b: blend.b - to_b, c: blend.c + to_b }
    prove is_past_edge(triangle, past) and blend.distance_to(past) == to_b
  }

  if triangle.least_c > 0 {
    past = Blend { ..blend, c: blend.c - to_c, a: blend.a + to_c }
    prove is_past_edge(triangle, past) and blend.distance_to(past) == to_c
  }
}
