// The page's frame, and which screen it shows. Screens are named in the query string, so that the
// page works from any folder of any static host.
import router
import site
import widgets/toasts
import widgets/tooltips
import ./drawing/keepsake { Dye }
import ./help { Help }
import ./keyboard
import ./pattern_book { PatternBook }
import ./play/play { Play }
import ./progress
import ./rules/book { entries }
import ./rules/challenge { Challenge }
import ./studio/studio { Studio }

const config = site.Config { base: "./" }

type Screen = play | book | studio

var resumed = progress.latest
var last_shown: Text? = none

live screen = Screen.from_name(router.query("show") else "") else :play
live asked_for = router.query("play")

// An address that names no puzzle goes on with the one that was last worked on, if that exists.
live challenge = if @asked_for is some(name) {
  Challenge.named(name)
} else {
  some(Challenge.named(@resumed) else Challenge(entries[0]))
}

task follow_address {
  restart on @screen, @asked_for

  if @screen == :play and @challenge is some(challenge) { @last_shown = challenge.name }
}

view Page() {
  live playing = if @screen == :play { @challenge } else { none }

  // Each puzzle starts afresh, masthead and all. The other screens leave the focus where it is.
  <div key={@playing?.name} class="screen" on.keydown={keyboard.hear(event)}>
    <Masthead/>
    match @screen {
      :play => if @playing is some(challenge) {
        <Play challenge={challenge}/>
      } else {
        <NoSuchPuzzle/>
      }
      :book => <PatternBook/>
      :studio => <Studio/>
    }
  </div>
  <Dye/>
  <toasts.ToastList/>
  <tooltips.Tooltips/>
}

view Masthead() {
  var shows_help = false

  <header class="masthead">
    <h1><img src="icon.svg" alt=""/>"Triangles Within Triangles"</h1>
    <nav>
      <a
        href={if @last_shown is some(name) { "?play={name}" } else { "?show=play" }}
        aria-current={if @screen == :play { "page" }}
      >
        "Play"
      </a>
      <a href="?show=book" aria-current={if @screen == :book { "page" }}>
        "Pattern book"
      </a>
      <a href="?show=studio" aria-current={if @screen == :studio { "page" }}>
        "Studio"
      </a>
      <button class="plain" on.click={@shows_help = true}>"How to play"</button>
    </nav>
  </header>
  if @shows_help { <Help on.close={@shows_help = false}/> }
}

view NoSuchPuzzle() {
  <main class="flow narrow">
    <h2>"That link doesn’t lead to a puzzle"</h2>
    <p>"It may have been cut short. " <a href="?show=book">"Choose one from the book."</a></p>
  </main>
}
