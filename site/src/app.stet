import ./drawing/lace { Lace }
import ./rules/book { entries }
import ./rules/marks { marks_of }

view Page() {
  live puzzle = entries[0].puzzle()

  <main class="dark flow narrow">
    <h1>"Triangles Within Triangles"</h1>
    <Lace marks={marks_of(@puzzle.solution)}/>
  </main>
}
