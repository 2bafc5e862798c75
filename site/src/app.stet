import ./views/compass { WindControls }
import ./views/keyboard { Chord }
import ./views/listen { ListenButton }
import ./views/scene { Scene }

view Page() {
  <div class="page dark">
    <header class="masthead">
      <h1>"A Garden of Singing Reeds"</h1>
    </header>
    <main>
      <div class="stage"><Scene/><ListenButton/></div>
      <div class="console"><WindControls/><Chord/></div>
    </main>
  </div>
}
