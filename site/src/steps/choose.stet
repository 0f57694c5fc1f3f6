// The step that shows where the wanted qualities overlap, and which blends are safest.
import ../board/board { Board }
import ../board/regions { NextTriangle, Regions }
import ../board/tile_art { TileIcon }
import ../place
import ../rules/doubts { failed_twins }
import ../rules/notebook { Notebook, TileId }
import ../rules/picks { Pick, rank }
import ../rules/tile { Quality }
import ../rules/triangle { Cell }
import ../rules/weighing { Shelf }
import ../words
import ./blend_warning { BlendWarning }
import ./bucket { BucketDialog }
import ./next_round { Grid, NextRound }
import ./plate { PlatePanel }

const picks_shown = 3

pub view ChooseStep(notebook: Notebook, round: Size) {
  var outlined: List<Quality> = Quality.all
  var clicked: TileId? = none
  var grid = Grid.suiting(notebook.rounds[round].triangle)

  live ranked = rank(notebook, round)

  // The safest blend is selected until another is clicked.
  live selected = if @clicked is some(id) and notebook.has(id) {
    some(id)
  } else {
    @ranked.first()?.id
  }

  fn select(cell: Cell) { @clicked = TileId { round, cell } }

  <div class="bench">
    <aside class="last-on-phone">
      <PlatePanel target={notebook.target}/>
      <Legend notebook={notebook} round={round} outlined={edit @outlined}/>
    </aside>
    <figure>
      <Board
        round={notebook.rounds[round]}
        bases={notebook.bases}
        selected={@selected?.cell}
        on.choose={select(value)}
      >
        view under() {
          <Regions notebook={notebook} round={round} outlined={@outlined}/>
        }
        view over() {
          if @selected is some(id) and @grid.plan(notebook, id) is :ready(smaller) {
            <NextTriangle outer={notebook.rounds[round].triangle} inner={smaller}/>
          }
        }
      </Board>
      <figcaption>
        if @selected is some(id) {
          <TileFacts notebook={notebook} id={id}/>
        } else {
          "Click a tile to see its blend."
        }
        <BucketButton notebook={notebook} selected={@selected}/>
      </figcaption>
    </figure>
    <aside>
      <section class="panel">
        <h2>"Safest blends"</h2>
        if @ranked.is_empty() {
          <NoPicks is_blank={notebook.rounds[round].is_blank()}/>
        } else {
          <Picks
            notebook={notebook}
            ranked={@ranked}
            selected={@selected}
            on.choose={select(value)}
          />
        }
      </section>
      if @selected is some(id) {
        <NextRound notebook={notebook} focus={id} grid={edit @grid}/>
      }
    </aside>
  </div>
}

view Legend(notebook: Notebook, round: Size, edit outlined: List<Quality>) {
  <section class="panel legend">
    <h2>"Where they overlap"</h2>
    for quality in Quality.all {
      <label data-quality={quality.name}>
        <input
          type="checkbox"
          aria-label="Outline: {quality.label}"
          checked={@outlined.has(quality)}
          on.change={
            if checked { @outlined.push(quality) } else { @outlined.retain(it => it != quality) }
          }
        />
        {quality.label}
        <i></i>
        <b>"{notebook.region(round, quality).size}"</b>
      </label>
    }
    <p class="all-three">
      "All three" <b>{notebook.successes(round).size.with_noun("tile", "tiles")}</b>
    </p>
  </section>
}

view Picks(notebook: Notebook, ranked: [Pick], selected: TileId?, on.choose: Cell) {
  <ol class="picks">
    for pick in ranked[..min(ranked.size, picks_shown)] key pick.id.label() {
      <li>
        <button
          class="plain option"
          aria-pressed={selected == pick.id}
          on.click={on.choose(pick.id.cell)}
        >
          <TileIcon tile={notebook.tile_at(pick.id)}/>
          <span>
            <span class="margin"><b>"{pick.id.label()} "</b>{words.margin(pick)}</span>
            <span class="hint">{words.mix(notebook.blend_at(pick.id))}</span>
          </span>
        </button>
      </li>
    }
  </ol>
  <p class="hint">
    "Distance is how much of the mix would have to change. You can also click any tile."
  </p>
}

view NoPicks(is_blank: Bool) {
  if is_blank {
    <p>"Nothing is recorded yet. Once these tiles are fired, paint what came out."</p>
    <button on.click={place.show_step(:paint)}>"Paint the results"</button>
  } else {
    <p>"No tile has all three qualities yet."</p>
    <p class="hint">
      "Finish painting, loosen the match, or click a tile that came close and explore around it."
    </p>
  }
}

view TileFacts(notebook: Notebook, id: TileId) {
  tile = notebook.tile_at(id)
  twins = notebook.twins_of(id).map(twin => twin.label())

  <p class="blend"><b>"Tile {id.label()} "</b>{words.mix(notebook.blend_at(id))}</p>
  <p>
    {words.verdict(notebook.target, tile)}
    if tile.surface is some(surface) { " {surface.label}." }
    if tile.color is some(color) { " Color gap {notebook.target.color_gap(color)}." }
    if not twins.is_empty() { " Same blend as {twins.join(" and ")}." }
  </p>
  <BlendWarning notebook={notebook} selected={id} doubts={failed_twins(notebook, id)}/>
}

view BucketButton(notebook: Notebook, selected: TileId?) {
  // Painting can move the selection or take it away, so an open bucket remembers its own tile.
  var opened: TileId? = none

  shelf = Shelf.of(notebook.bases) else return

  if selected is some(id) {
    <button class="link" on.click={@opened = id}>"Mix a bucket of this"</button>
  }
  if @opened is some(id) {
    <BucketDialog shelf={shelf} notebook={notebook} id={id} on.close={@opened = none}/>
  }
}
