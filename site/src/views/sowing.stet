// The panel for a plot that has no reed yet.
import ../rules/bed { Place }
import ../rules/reed { Seed }
import ../rules/wall { Wild }
import ../state/tending
import ./seeds { Genes, SeedLabel }
import ./tin { Tin }

pub view BarePlot(place: Place) {
  <div>
    <h2>"Bare soil"</h2>
    <p class="hint">"{bed.label(place)}. Choose a seed to sow here."</p>
  </div>
  <Tin sow_in={place}/>
  <section>
    <h3>"From the marsh"</h3>
    for kind in Wild.all {
      <button class="packet" aria-label="Sow {kind.label}" on.click={tending.sow_wild(place, kind)}>
        <SeedLabel seed={Seed.wild(kind)}/>
      </button>
    }
  </section>
}

pub view SownPlot(place: Place, seed: Seed) {
  <div>
    <h2>"Just sown"</h2>
    <p class="hint">"{bed.label(place)}. It will sprout overnight."</p>
  </div>
  <SeedLabel seed={seed}/>
  <Genes wall={seed.wall}/>
}
