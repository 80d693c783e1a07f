// The twenty reeds, each with buttons to retune it, and the named tunings.
import fields
import extra/data_table
import ../rules/harp { HoleNumber, Reed, Shift, hole_count }
import ../rules/notes
import ../rules/tunings { Tuning }
import ../state/player
import ../state/show_me
import ../state/workbench

data Row { hole: HoleNumber }
Row is fields.Fields

pub view TuningPicker() {
  <label>
    "Tuning"
    <select
      aria-label="Tuning"
      value={workbench.tuning}
      on.pointerdown={player.let_go()}
      on.change={workbench.make(:choose(value))}
    >
      if workbench.has_own { <option value="">"Your own"</option> }
      for tuning in Tuning.all { <option value={tuning.name}>{tuning.title}</option> }
    </select>
    <small>{workbench.tuning?.about else "Choose Richter to put every reed back."}</small>
  </label>
}

pub view ReedTable() {
  live columns = [
    data_table.column("hole", "Hole", sortable: false),
    data_table.column("blow", "Blow", has_data: false),
    data_table.column("draw", "Draw", has_data: false),
    data_table.column("bends", "Bends", cell_class: "wrap", has_data: false),
  ]
  live rows = List.filled_by(hole_count, i => Row { hole: i + 1 })
  live table = data_table.table(@rows, row => "{row.hole}", @columns)

  <data_table.Table table={@table} label="Reeds" cards={false} class="reeds">
    view cell(row, field) {
      match field {
        "blow" => <Stepper reed={Reed { hole: row.hole, breath: :blow }}/>
        "draw" => <Stepper reed={Reed { hole: row.hole, breath: :draw }}/>
        "bends" => <div class="room"><span class="bends">{bends_of(row.hole)}</span></div>
        else => "{row.hole}"
      }
    }
  </data_table.Table>
}

fn bends_of(hole: HoleNumber) -> Text {
  bends = workbench.tuned.hole(hole).bends()
  if bends.is_empty() { "none" } else { bends.map(note => notes.letter(note)).join(" ") }
}

view Stepper(reed: Reed) {
  <span class="stepper" data-breath={reed.breath.name}>
    <Step reed={reed} semitones={-1}/>
    <b class.retuned={workbench.tuned.shift(reed) != 0}>{notes.name(workbench.tuned.note(reed))}</b>
    <Step reed={reed} semitones={1}/>
  </span>
}

view Step(reed: Reed, semitones: Shift) {
  <button
    class="plain"
    aria-label="{if semitones < 0 { "Lower" } else { "Raise" }} {reed.breath.name} {reed.hole}"
    disabled={not workbench.tuned.can_retune(reed, semitones)}
    on.click={
      workbench.make(:retune(reed, semitones))
      show_me.try_out(reed)
    }
  >
    if semitones < 0 { "−" } else { "+" }
  </button>
}
