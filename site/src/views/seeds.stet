// The ways that a seed and its wall are shown.
import math { tau }
import ../rules/names
import ../rules/reed { Seed }
import ../rules/wall { Gene, Wall }
import ./layout { Point }

pub fn title_of(seed: Seed) -> Text {
  match seed.origin {
    :wild(kind) => kind.label
    :crossed(mother, father) if mother == father => "Seed of {names.of(mother)}"
    :crossed(mother, father) => "{names.of(mother)} × {names.of(father)}"
    :gift => "From a friend's garden"
  }
}

pub fn genes_text(wall: Wall) -> Text {
  "Bore {wall.bore}, flare {wall.flare}, ribs {wall.ribs}, wall {wall.thickness}"
}

// A seed's picture, its name and the tone that it will have.
pub view SeedLabel(seed: Seed) {
  <span class="seed">
    <CrossSection wall={seed.wall} size={42}/>
    <span><b>{title_of(seed)}</b>" "<small>{seed.wall.tone_words()}</small></span>
  </span>
}

// The stem as it looks when it's cut across. The dotted ring is how wide it flares at the mouth.
pub view CrossSection(wall: Wall, size: Int) {
  live inside = 8.0 + F64(wall.bore) * 0.12
  live outside = @inside + 2.5 + F64(wall.thickness) * 0.07

  <svg viewBox="-36 -36 72 72" width={size} height={size} aria-hidden="true">
    <circle class="flare" r={@outside + 2.0 + F64(wall.flare) * 0.06}/>
    <path d={ribbed(@outside, F64(wall.ribs) * 0.028)} fill="hsl({88 + wall.flare / 2} 38% 52%)"/>
    <circle class="hollow" r={@inside}/>
  </svg>
}

fn ribbed(radius: F64, depth: F64) -> Text {
  points = List.filled_by(88, step => {
    angle = F64(step) * tau / 88.0
    reach = radius + depth * (0.6 + (angle * 11.0).cos())
    Point { x: reach * angle.cos(), y: reach * angle.sin() }.text()
  })

  "M{points.join("L")}Z"
}

pub view Genes(wall: Wall) {
  <div class="genes">
    <CrossSection wall={wall} size={84}/>
    <div>
      <GeneBar
        name="Bore"
        gene={wall.bore}
        effect="A wide bore is mellow, and a narrow one bright"
      />
      <GeneBar
        name="Flare"
        gene={wall.flare}
        effect="A flared wall is brassy, and a straight one hollow"
      />
      <GeneBar name="Ribs" gene={wall.ribs} effect="Ribs make the note flutter"/>
      <GeneBar
        name="Wall"
        gene={wall.thickness}
        effect="A thick wall is pure and needs more wind, and a thin one is breathy"
      />
    </div>
  </div>
}

view GeneBar(name: Str, gene: Gene, effect: Str) {
  <p class="gene" tabindex="0" data-tip={effect}>
    <span>{name}" "</span>
    <span class="bar"><i style.width="{gene}%"></i></span>
    <span class="number">"{gene}"</span>
  </p>
}
