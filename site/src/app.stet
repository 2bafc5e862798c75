import widgets/toasts
import widgets/tooltips
import ./views/calendar { Calendar, News }
import ./views/compass { WindControls }
import ./views/inspector { Inspector }
import ./views/keyboard { Chord }
import ./views/listen { ListenButton }
import ./views/scene { Scene }

view Page() {
  <div class="page dark">
    <header class="masthead">
      <h1>"A Garden of Singing Reeds"</h1>
      <Calendar/>
    </header>
    <main class="garden">
      <div class="stage"><Scene/><ListenButton/><News/></div>
      <div class="console"><WindControls/><Chord/></div>
      <Inspector/>
    </main>
    <toasts.ToastList/>
    <tooltips.Tooltips/>
  </div>
}
