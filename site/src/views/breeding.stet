// A reed's inherited wall, and the neighbors that it can be crossed with.
import widgets/toasts
import ../rules/bed { Place }
import ../rules/names
import ../rules/reed { Reed }
import ../state/tending
import ./seeds { Genes }
import ./tin { Tin }

pub view Breeding(place: Place, plant: Reed) {
  <section>
    <h3>"Inherited wall"</h3>
    <Genes wall={plant.seed.wall}/>
    <p id="origin" class="hint">"Grown from: {seeds.title_of(plant.seed)}"</p>
  </section>
  <section>
    <h3>"Save a seed"</h3>
    if plant.is_in_seed() {
      <Partners place={place}/>
    } else {
      <p>"It comes into seed in {(reed.seeding_age - plant.age).with_noun("day", "days")}."</p>
    }
  </section>
  if not tending.garden.tin.is_empty() { <Tin/> }
}

view Partners(place: Place) {
  live partners =
    tending.garden.reeds().filter(((other, _)) => tending.garden.can_cross(place, other))

  <div class="partners">
    for (other, partner) in @partners key other {
      <button
        disabled={tending.garden.is_tin_full()}
        data-tip={partner.seed.wall.tone_words()}
        on.click={save(place, other)}
      >
        <seeds.CrossSection wall={partner.seed.wall} size={26}/>
        if other == place { "By itself" } else { "With {names.of(partner.number)}" }
      </button>
    }
  </div>
  <p class="hint">
    if tending.garden.is_tin_full() {
      "The tin is full. Sow a seed or throw one away to make room."
    } else {
      "It crosses with any neighbor that's in seed."
    }
  </p>
}

fn save(mother: Place, father: Place) {
  if not tending.save_seed(mother, father) { return }
  toasts.show("The seed is in your tin. Choose a bare plot to sow it.", duration: 3s)
}
