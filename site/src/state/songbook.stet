// The player's riffs, which are kept between visits.
import page
import storage
import ../rules/riff { Riff, Steps }

pub data Entry { key id: Text, riff: Riff }

// Each riff is stored by itself, so no tab ever writes over a riff that it hasn't changed.
live saved = storage.records<Riff>("riffs")

pub var chosen_id: Text? = none
pub live chosen: Riff? = if @chosen_id is some(id) { @saved.all.get(id) } else { none }

pub live is_loading = @saved.is_loading
pub live newest_first =
  @saved.all.map((id, riff) => Entry { id, riff }).sorted_by(it => (-it.riff.made, it.id[..]))

pub fn choose(id: Str) { @chosen_id = id }

pub fn add(name: Str, steps: Steps) {
  id = page.uuid()
  @saved.set(id, Riff(name, steps, Clock.now(), @saved.all.values()))
  choose(id)
}
