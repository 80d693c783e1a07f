// The player's riffs, which are kept between visits.
import page
import storage
import ../rules/recording
import ../rules/riff { Riff, Steps }
import ./undo

pub data Entry { key id: Text, riff: Riff }

// Each riff is stored by itself, so no tab ever writes over a riff that it hasn't changed.
live saved = storage.records<Riff>("riffs")

pub var chosen_id: Text? = none
pub live chosen: Riff? = if @chosen_id is some(id) { find(id) } else { none }

pub live is_loading = @saved.is_loading

pub live newest_first =
  @saved.all.map((id, riff) => Entry { id, riff }).sorted_by(it => (-it.riff.made, it.id[..]))

pub fn find(id: Str) -> Riff? { @saved.all.get(id) }

pub fn choose(id: Str) { @chosen_id = id }

pub fn put(id: Str, riff: Riff) {
  @saved.set(id, riff)
  choose(id)
}

pub fn add(name: Str, steps: Steps) {
  put(page.uuid(), Riff(name, steps, Clock.now(), @saved.all.values()))
}

pub fn add_take(steps: Steps) { add(recording.free_name(@saved.all.values()), steps) }

pub action delete_chosen() {
  overlap if running

  id = @chosen_id else return
  deleted = @chosen else return
  @saved.remove(id)
  if not await undo.offer("{undo.quoted(deleted.name)} was deleted.") { return }

  // Another tab that was editing it may have saved a newer version since.
  if find(id) is none { @saved.set(id, deleted) }
}
