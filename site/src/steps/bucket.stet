// Weighs one blend in any amount, for when the match has been found.
import widgets/dialog
import ../rules/blend { Blend }
import ../rules/sheets { Sheet }
import ../rules/weighing { Batch, BatchSize, Scale, Shelf }
import ./sheet_card { BatchFields, BatchProblem, RoughWarning, SheetCard }

pub view BucketDialog(shelf: Shelf, label: Str, blend: Blend, on.close) {
  var size: BatchSize? = 5000
  var scale = Scale.one

  live batch = Batch.readable(@size, @scale)

  <dialog.Dialog aria-label="Mix a bucket" on.close={on.close()}>
    <div class="stack">
      <h2>"Mix a bucket"</h2>
      <BatchFields size={edit @size} scale={edit @scale}/>
      if @batch is some(batch) {
        sheet = Sheet.of(shelf, label, blend, batch)
        <RoughWarning sheets={[sheet]}/>
        <SheetCard sheet={sheet} scale={batch.scale}/>
      } else {
        <BatchProblem size={@size} scale={@scale}/>
      }
      <footer class="row screen-only">
        <button class="end" on.click={on.close()}>"Close"</button>
        <button class="primary" disabled={@batch is none} on.click={Window.print()}>"Print"</button>
      </footer>
    </div>
  </dialog.Dialog>
}
