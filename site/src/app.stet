import ./board/board { Board }
import ./board/tile_art { Finishes }
import ./rules/example { example_notebook }

var notebook = example_notebook()

view Page() {
  <main>
    <Finishes/>
    <Board round={@notebook.rounds[0]} bases={@notebook.bases}/>
  </main>
}
