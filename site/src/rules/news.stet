// What has happened in a garden between one morning and a later one, in a few sentences.
import ./garden { Garden }
import ./names
import ./reed { Reed }

type Event = bored | sprouted | grown | seeded | dried

pub fn between(before: Garden, after: Garden) -> List<Text> {
  var lines = List<Text>()
  for event in Event.all {
    reeds = after.reeds().filter(((place, now)) => event.befell(before.reed_at(place), now))
    if reeds.is_empty() { continue }
    lines.push(event.told_of(listed(reeds.map(((_, plant)) => names.of(plant.number)))))
  }

  lines
}

fn Event.befell(self, earlier: Reed?, now: Reed) -> Bool {
  was = earlier else Reed(now.number, now.seed)
  match self {
    :bored => now.holes.size > was.holes.size
    :sprouted => earlier is none
    :grown => was.is_growing() and not now.is_growing()
    :seeded => now.is_in_seed() and not was.is_in_seed()
    :dried => now.stage() == :dry and was.stage() != :dry
  }
}

fn Event.told_of(self, who: Str) -> Text {
  match self {
    :bored => "A beetle bored a new note in {who}."
    :sprouted => "{who} sprouted."
    :grown => "{who} finished growing."
    :seeded => "{who} came into seed."
    :dried => "{who} dried out."
  }
}

fn listed(words: [Text]) -> Text {
  match words {
    [only] => only
    [.., last] if words.size <= 4 => "{words[..words.size - 1].join(", ")} and {last}"
    else => "{words.size} reeds"
  }
}
