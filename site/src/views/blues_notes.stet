// Which notes of the blues scale the harmonica can reach, and how each is played.
import ../rules/blues { BluesNote }
import ../rules/notes
import ../state/player
import ../state/workbench

pub view BluesNotes() {
  live found = blues.survey(workbench.tuned, workbench.root)
  live gained = @found.filter(it => it.is_gained())
  live lost = @found.filter(it => it.is_lost())

  <section aria-label="Blues notes">
    <header>
      <label>
        "Blues in"
        <select
          aria-label="Blues key"
          value={workbench.root}
          on.pointerdown={player.let_go()}
          on.change={workbench.set_root(value)}
        >
          for root in 0..12 { <option value={root}>{notes.letter(root)}</option> }
        </select>
      </label>
      <p class="reach" role="status">
        <strong>"{@found.count(it => it.way is not none)} of {@found.size}"</strong>
        " notes in reach"
      </p>
    </header>
    <ul>
      for each in @found { <Tile found={each}/> }
    </ul>
    <p class="changes">
      if @gained.is_empty() and @lost.is_empty() { "−3′ is hole 3, drawn, and bent one semitone." }
      if not @gained.is_empty() { <span class="gain">"Gained {names(@gained)}. "</span> }
      if not @lost.is_empty() { <span class="loss">"Lost {names(@lost)}."</span> }
    </p>
  </section>
}

fn names(found: [BluesNote]) -> Text { found.map(it => notes.name(it.note)).join(", ") }

view Tile(found: BluesNote) {
  <li
    class="tile"
    class.bend={found.way?.is_bend() else false}
    class.missing={found.way is none}
    class.gained={found.is_gained()}
    class.sounding={player.heard.has(found.note)}
    data-breath={found.way?.breath.name}
  >
    <b>"{notes.name(found.note)} "</b>
    <small>{found.way?.tab() else "none"}</small>
  </li>
}
