// Sending a garden to a friend, and visiting one. A visitor can listen and take a seed, and no
// more.
import browser
import icons { Icon }
import router
import widgets/toasts
import ../rules/reed { Reed }
import ../state/tending
import ./seeds { Genes }

pub view ShareButton() {
  <button
    class="ghost icon"
    aria-label="Copy a link for a friend"
    data-tip="Copy a link for a friend"
    on.click={await copy_link()}
  >
    <Icon name={icons.share_2}/>
  </button>
}

fn copy_link() {
  (address, _) = router.url.cut('#')
  if await Clipboard.write("{window.origin}{address}#{tending.link_fragment()}") {
    toasts.show("Link copied. Whoever opens it can hear your garden as it is today.")
  } else {
    toasts.show("This browser wouldn't copy the link.", kind: :error)
  }
}

pub view VisitBanner() {
  <p class="banner">"You're visiting a friend's garden."</p>
  <button on.click={router.push("#")}>"Go to your own"</button>
}

pub view Keepsake(plant: Reed) {
  <section>
    <h3>"Inherited wall"</h3>
    <Genes wall={plant.seed.wall}/>
    if plant.is_in_seed() {
      <button on.click={take_seed(plant)}><Icon name={icons.sprout}/>"Take a seed home"</button>
    } else {
      <p class="hint">"It's too young to give you a seed."</p>
    }
  </section>
}

fn take_seed(plant: Reed) {
  if tending.accept_gift(plant.seed.wall) {
    toasts.show("The seed is in your tin, in your own garden.")
  } else {
    toasts.show("Your tin is full.", kind: :warning)
  }
}
