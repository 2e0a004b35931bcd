import widgets/tooltips
import ./play/play { Play }
import ./rules/book { entries }
import ./rules/challenge { Challenge }

view Page() {
  <header class="masthead">
    <h1><img src="icon.svg" alt=""/>"Triangles Within Triangles"</h1>
  </header>
  <Play challenge={Challenge(entries[0])}/>
  <tooltips.Tooltips/>
}
