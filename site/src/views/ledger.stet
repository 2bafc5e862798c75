// A table of every reed and open hole, and of the winds that each one sings in.
import fields
import extra/data_table
import ../rules/bed { Place }
import ../rules/chord { HoleIndex, Tone }
import ../rules/garden { Garden }
import ../rules/names
import ../rules/notes
import ../rules/pipe { Pitch }
import ../rules/reed { Reed }
import ../rules/wind { Direction, Speed, Wind }
import ../state/tending
import ../state/weather

// `hole` is none in a stem's own row.
data Entry {
  place: Place,
  hole: HoleIndex?,
  name: Text,
  pitch: Pitch,
  length: Int,
  joints: Int,
  stage: Text,
  tone: Text,
}

Entry is fields.Fields

fn entries(garden: Garden) -> List<Entry> {
  garden.reeds().flat_map(((place, plant)) => entries_of(plant, place))
}

fn entries_of(plant: Reed, place: Place) -> List<Entry> {
  stem = Entry {
    place,
    hole: none,
    name: names.of(plant.number),
    pitch: plant.pitch(),
    length: plant.length(),
    joints: plant.joints(),
    stage: plant.stage().label,
    tone: plant.seed.wall.tone_words(),
  }

  var found: List<Entry> = [stem]
  for index, hole in plant.holes {
    if hole.is_waxed { continue }
    found.push(Entry {
      ..stem,
      hole: index,
      name: "{stem.name}, hole {index + 1}",
      pitch: plant.hole_pitch(index),
      length: plant.height_now(hole.height),
    })
  }

  found
}

// The tones that sound in each of the eight winds.
fn choirs(garden: Garden, speed: Speed) -> List<List<Tone>> {
  Direction.all.map(from => chord.tones(garden, Wind { from, speed }))
}

pub view Ledger() {
  // A column has to be read whole, so every row is on the first page.
  var query = data_table.Query { page_size: chord.source_count }

  live columns = [
    data_table.column("name", "Reed"),
    data_table.column("pitch", "Note"),
    data_table.column("winds", "Sings in a wind from", sortable: false, has_data: false),
    data_table.column("length", "Length", numeric: true),
    data_table.column("joints", "Joints", numeric: true),
    data_table.column("stage", "Stage"),
    data_table.column("tone", "Tone"),
  ]
  live table = data_table.table(
    entries(tending.garden),
    entry => "{chord.source_number(entry.place, entry.hole)}",
    @columns,
    @query,
    default_sort: "pitch",
    on.query: @query = value,
  )
  live singing = choirs(tending.garden, weather.strength)

  <section class="ledger">
    <h2>"The eight chords"</h2>
    <p class="hint">
      "Read down a wind's column to see its chord, at a steady "
      <span class="strength">"{wind.speed_text(weather.strength)}."</span>
    </p>
    <data_table.Table table={@table} label="Reeds" cards={false} empty="Nothing has sprouted yet.">
      view cell(entry, field) {
        match field {
          "name" => <button class="link" on.click={show(entry.place)}>{entry.name}</button>
          "pitch" => <span class="note">{notes.name(entry.pitch)}</span>
          "winds" => <Winds entry={entry} singing={@singing}/>
          "length" => <span class="length">{reed.length_text(entry.length)}</span>
          else => "{@table.cell_text(entry, field)}"
        }
      }
    </data_table.Table>
  </section>
}

fn show(place: Place) {
  tending.select(place)
  Window.focus("plot-{place}")
}

view Winds(entry: Entry, singing: List<List<Tone>>) {
  <span class="winds tinted" style.--hue="{notes.hue_of(entry.pitch)}">
    for from in Direction.all {
      <span class.blowing={from == weather.direction}>
        if singing[Int(from)].any(tone => tone.place == entry.place and tone.hole == entry.hole) {
          <b>"{from.letters} "</b>
        }
      </span>
    }
  </span>
}
