// Ranks a round's successes by how far they are from anything that isn't known to work.
import ./blend { Blend, whole }
import ./notebook { Notebook, TileId }
import ./triangle { Triangle }

// A tile to keep away from. If it isn't a failure, it's untested.
pub data Hazard { id: TileId, blend: Blend, is_failure: Bool }

// `margin` is the distance to the nearest hazard, or to the untried blends just past the triangle's
// edge. `crowding` counts the hazards that are that near.
pub data Pick { id: TileId, margin: Int, crowding: Int, nearest_failure: (TileId, Int)? }

// Returns the failures of every round, and the untested tiles of this one.
pub fn hazards(notebook: Notebook, round: Size) -> List<Hazard> {
  claim every id: TileId {
    if is_hazard(notebook, round, id) {
      any hazard in result { hazard.blend == notebook.blend_at(id) }
    }
  }

  notebook.all_tiles().filter(id => is_hazard(notebook, round, id)).map(id => Hazard {
    id,
    blend: notebook.blend_at(id),
    is_failure: notebook.verdict_at(id) == :failure,
  })
}

fn is_hazard(notebook: Notebook, round: Size, id: TileId) -> Bool {
  notebook.has(id) and match notebook.verdict_at(id) {
    :failure => true
    :untested => id.round == round
    :success => false
  }
}

// Returns the round's successes, with the safest first.
pub fn rank(notebook: Notebook, round: Size) -> List<Pick> {
  require round < notebook.rounds.size

  // Only a tile that was tested, and had every wanted quality, is ever picked. Every such tile is.
  claim every pick in result { is_success(notebook, round, pick.id) }
  claim every id: TileId {
    if is_success(notebook, round, id) {
      any pick in result { pick.id == id }
    }
  }

  // No failure and no untested tile lies inside a pick's margin, and wider margins come first.
  claim every pick in result { is_clear(notebook, round, pick) }
  claim every i in 1..result.size { result[i - 1].margin >= result[i].margin }

  known = hazards(notebook, round)
  successes = notebook.tiles_of(round).filter(id => notebook.verdict_at(id) == :success)
  var picks = successes.map(id => measure(notebook, id, known))
  picks.sort_by(
    pick => (-pick.margin, -pick.failure_distance(), pick.crowding, color_rank(notebook, pick.id))
  )
  picks
}

fn measure(notebook: Notebook, id: TileId, known: [Hazard]) -> Pick {
  require notebook.has(id)
  claim result.id == id
  claim every hazard in known {
    result.margin <= notebook.blend_at(id).distance_to(hazard.blend)
  }

  blend = notebook.blend_at(id)
  distances = known.map(hazard => blend.distance_to(hazard.blend))
  margin =
    min(distances.min() else whole, distance_past_edge(notebook.rounds[id.round].triangle, blend))
  failures = known.filter(it => it.is_failure).map(it => (it.id, Int(blend.distance_to(it.blend))))
  Pick {
    id,
    margin,
    crowding: distances.count(it => it == margin),
    nearest_failure: failures.min_by(it => it.1),
  }
}

// Returns how far it is to the first row of blends outside the triangle. There's nothing beyond a
// side that has none of a base.
fn distance_past_edge(triangle: Triangle, blend: Blend) -> Int {
  sides = [(triangle.least_a, blend.a), (triangle.least_b, blend.b), (triangle.least_c, blend.c)]
  open_sides = sides.filter(((least, _)) => least > 0)
  open_sides.map(((least, parts)) => parts - least + triangle.spacing).min() else whole
}

fn Pick.failure_distance(self) -> Int { @nearest_failure?.1 else whole }

fn color_rank(notebook: Notebook, id: TileId) -> u64 {
  color = notebook.tile_at(id).color else panic("a success has a color")
  notebook.target.color_gap(color).ordered_bits()
}

spec fn is_success(notebook: Notebook, round: Size, id: TileId) -> Bool {
  id.round == round and notebook.has(id) and notebook.verdict_at(id) == :success
}

spec fn is_clear(notebook: Notebook, round: Size, pick: Pick) -> Bool {
  notebook.has(pick.id) and every id: TileId {
    if notebook.has(id)
        and notebook.blend_at(pick.id).distance_to(notebook.blend_at(id)) < pick.margin {
      notebook.verdict_at(id) != :failure
        and (id.round != round or notebook.verdict_at(id) == :success)
    }
  }
}
