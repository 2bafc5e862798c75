// The seeds that have been saved.
import icons { Icon }
import ../rules/bed { Place }
import ../rules/garden { tin_size }
import ../rules/reed { Seed }
import ../state/tending
import ./clearing
import ./seeds { SeedLabel }

// With `sow_in`, each seed is a button that sows it there.
pub view Tin(sow_in: Place? = none) {
  live tin = tending.garden.tin

  <section>
    <h3>"Your seed tin: {@tin.size} of {tin_size}"</h3>
    if @tin.is_empty() {
      <p class="hint">"To save a seed, choose a reed that has a plume, and open Breed."</p>
    }
    for index, seed in @tin key index {
      <SavedSeed seed={seed} number={index + 1} sow_in={sow_in}/>
    }
  </section>
}

view SavedSeed(seed: Seed, number: Int, sow_in: Place?) {
  live genes = seeds.genes_text(seed.wall)

  <div class="saved">
    if sow_in is some(place) {
      <button
        class="packet"
        aria-label="Sow seed {number}, {seeds.title_of(seed)}"
        data-tip={@genes}
        on.click={tending.sow_saved(place, seed)}
      >
        <SeedLabel seed={seed}/>
      </button>
    } else {
      <div tabindex="0" data-tip={@genes}><SeedLabel seed={seed}/></div>
    }
    <button
      class="ghost icon"
      aria-label="Throw away seed {number}"
      data-tip="Throw away"
      on.click={clearing.ask_to_discard(seed, number - 1)}
    >
      <Icon name={icons.x}/>
    </button>
  </div>
}
