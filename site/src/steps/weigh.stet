// The step that gives a weighing sheet for each of a round's tiles.
import ../place
import ../rules/notebook { Notebook }
import ../rules/weighing { Shelf }
import ./all_sheets { AllSheets }
import ./paper_title { PaperTitle }
import ./round_fields { RoundFields }
import ./weighed_box { PrintButton, WeighedBox }

pub view WeighStep(notebook: Notebook, round: Size) {
  live shelf = Shelf.of(notebook.bases)

  if @shelf is some(stocked) {
    <Weighing notebook={notebook} round={round} shelf={stocked}/>
  } else {
    <section class="panel empty">
      <p>"Each of the three glazes needs a recipe before anything can be weighed."</p>
      <button on.click={place.show_step(:setup)}>"Enter the recipes"</button>
    </section>
  }
}

view Weighing(notebook: Notebook, round: Size, shelf: Shelf) {
  var is_table = false

  <div class="stack">
    <PaperTitle title={notebook.title}/>
    <RoundFields notebook={notebook} round={round} shelf={shelf}>
      view beside_batch(has_sheets) {
        if round == 0 { <WeighedBox is_weighed={notebook.is_weighed}/> }
        <div class="segmented" role="group" aria-label="Layout">
          <button aria-pressed={not @is_table} on.click={@is_table = false}>"Cards"</button>
          <button aria-pressed={@is_table} on.click={@is_table = true}>"Table"</button>
        </div>
        <PrintButton round={round} has_sheets={has_sheets}/>
      }
      view with_sheets(sheets) {
        <AllSheets
          sheets={sheets}
          shelf={shelf}
          notebook={notebook}
          round={round}
          is_table={@is_table}
        />
      }
    </RoundFields>
  </div>
}
