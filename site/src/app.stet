import icons { Icon }
import site
import widgets/dialog
import widgets/toasts
import widgets/tooltips
import ./rules/chore { Chore }
import ./rules/garden { Garden }
import ./state/commands
import ./state/tending
import ./views/calendar { Calendar, News }
import ./views/clearing { StartOver }
import ./views/compass { WindControls }
import ./views/help { Guide, Suggestion }
import ./views/inspector { Inspector }
import ./views/ledger { Ledger }
import ./views/listen { ListenButton }
import ./views/piano { Chord }
import ./views/scene { Scene }
import ./views/visit { ShareButton, VisitBanner }
import ./views/warnings { Warnings }

// The site works from any folder.
const config = site.Config { base: "./" }

// Nothing that has been grown is destroyed without asking. There's one way to clear a plot, which
// is from `tending.clear` through `chore.clear_as_seen` to `Garden.clear`.
claim never uses chore.clear_as_seen except [tending.clear]
claim never uses Garden.clear except [chore.clear_as_seen]

// Its first step needs a yes in the dialog itself, so `confirm_clearing` can't make one up.
claim before tending.clear(_, _) { dialog.confirm(accept: "Clear the plot") returned true }

// Its second looks for just what was asked about, so a yes for one reed or seed doesn't do for
// another that has taken its place.
claim before chore.clear_as_seen(_, place, seen) {
  clearing.confirm_clearing(place, seen) returned true
}

// Its last clears the plot that was asked about, whatever the second does with the place.
claim before Garden.clear(_, place) { clearing.confirm_clearing(place) returned true }

// Starting over needs a yes of its own.
claim before tending.start_over(_) { dialog.confirm(accept: "Start over") returned true }

// Sowing aside, only one chore takes a seed from the tin, as chore.stet claims. It needs a yes too,
// and a yes for one seed doesn't do for another.
claim before Chore.carry_out(job, _) {
  if job is :discard_seed(seed, _) {
    dialog.confirm(accept: "Throw it away") returned true
      and clearing.confirm_discarding(seed) returned true
  }
}

claim never uses Garden.discard_seed except [Chore.carry_out]

// The only other way to the saved garden is `tend`, which keeps every reed.
claim never uses Storage.set except [tending.tend, tending.clear, tending.start_over]

view Page() {
  <div class="page dark" class.waiting={tending.is_waiting} on.keydown={commands.press(event)}>
    <Masthead/>
    <main>
      <Warnings/>
      <div class="garden">
        <div class="stage">
          <Scene/>
          <ListenButton/>
          <Suggestion/>
          if not tending.is_visiting { <News/> }
        </div>
        <div class="console"><WindControls/><Chord/></div>
        <Inspector/>
      </div>
      <Ledger/>
    </main>
    if not tending.is_visiting { <footer><StartOver/></footer> }
    <dialog.ConfirmDialog/>
    <toasts.ToastList/>
    <tooltips.Tooltips/>
  </div>
}

view Masthead() {
  var shows_guide = false

  <header id="top" class="masthead">
    <h1>"A Garden of Singing Reeds"</h1>
    if tending.is_visiting { <VisitBanner/> } else { <Calendar/> }
    <div class="extras">
      if not tending.is_visiting { <ShareButton/> }
      <button
        class="ghost icon"
        aria-label="How it works"
        data-tip="How it works"
        on.click={@shows_guide = true}
      >
        <Icon name={icons.circle_question_mark}/>
      </button>
    </div>
  </header>
  if @shows_guide { <Guide on.close={@shows_guide = false}/> }
}
