// Weighs one blend in any amount, for when the match has been found.
import widgets/dialog
import ../rules/doubts { bucket_doubts }
import ../rules/notebook { Notebook, TileId }
import ../rules/rough_cup { rough_lines }
import ../rules/sheets { Sheet }
import ../rules/weighing { Batch, BatchSize, Scale, Shelf }
import ./batch_fields { BatchFields, BatchProblem }
import ./blend_warning { BlendWarning, RoughCupWarning }
import ./paper_title { PaperTitle }
import ./sheet_card { MarkedWeightsWarning, SheetCard }

pub view BucketDialog(shelf: Shelf, notebook: Notebook, id: TileId, on.close) {
  var size: BatchSize? = 5000
  var scale = Scale.one

  live batch = Batch.readable(@size, @scale)

  <dialog.Dialog aria-label="Mix a bucket" on.close={on.close()}>
    <div class="stack">
      <PaperTitle title={notebook.title}/>
      <h2>"Mix a bucket"</h2>
      <BatchFields size={edit @size} scale={edit @scale}/>
      if @batch is some(batch) {
        sheet = Sheet.of(shelf, id.label(), notebook.blend_at(id), batch)
        <MarkedWeightsWarning sheets={[sheet]}/>

        // On the card, the warning can't be left behind on another page.
        <SheetCard sheet={sheet} scale={batch.scale}>
          <TileCaveats shelf={shelf} notebook={notebook} id={id}/>
        </SheetCard>
      } else {
        <BatchProblem size={@size} scale={@scale}/>
        <TileCaveats shelf={shelf} notebook={notebook} id={id}/>
      }
      <footer class="row screen-only">
        <button class="end" on.click={on.close()}>"Close"</button>
        <button class="primary" disabled={@batch is none} on.click={Window.print()}>"Print"</button>
      </footer>
    </div>
  </dialog.Dialog>
}

// These are about the tile that was fired, so they hold for a bucket of any size.
view TileCaveats(shelf: Shelf, notebook: Notebook, id: TileId) {
  <BlendWarning notebook={notebook} selected={id} doubts={bucket_doubts(notebook, id)}/>
  <RoughCupWarning id={id} rough={rough_lines(shelf, notebook, id)}/>
}
