import ./drawing/lace { Lace }
import ./drawing/pins { Pins }
import ./rules/book { entries }
import ./rules/marks { blank }

view Page() {
  live puzzle = entries[0].puzzle()
  var chosen = @puzzle.clues[0].strip()

  <main class="dark flow narrow">
    <h1>"Triangles Within Triangles"</h1>
    <Lace marks={blank}>
      <Pins clues={@puzzle.clues} marks={blank} lit={[@chosen]} on.choose={@chosen = value}/>
    </Lace>
  </main>
}
