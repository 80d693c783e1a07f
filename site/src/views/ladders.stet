// The chart that hangs under the holes, with a needle on each ladder that's sounding.
import ../rules/blues
import ../rules/chart { Rung }
import ../rules/harp { HoleNumber, hole_count }
import ../rules/notes
import ../rules/pose
import ../state/player
import ../state/practice
import ../state/workbench

pub view Ladders() {
  live rung_height = pose.rung_height(workbench.tuned)

  <div
    class="chart scaled"
    style.--top="{pose.chart_gap}"
    style.--height="{pose.chart_gap + pose.chart_height(workbench.tuned)}"
  >
    for number in 1..=hole_count { <Ladder number={number} rung_height={@rung_height}/> }
    <p class="legend">"Blues notes in {notes.letter(workbench.root)}"</p>
  </div>
}

view Ladder(number: HoleNumber, rung_height: Int) {
  live rungs = chart.ladder(workbench.tuned, number)

  <div class="ladder" class.covered={player.lips.covers(number)}>
    <ol aria-label="Hole {number}">
      for i, rung in @rungs key i { <RungLabel rung={rung} height={rung_height}/> }
    </ol>
    if player.tones.first_where(tone => tone.hole == number) is some(tone) {
      depth = chart.depth(workbench.tuned, tone)
      <div class="needle scaled" style.--top="{(depth + 50) * rung_height / 100}"></div>
    }
  </div>
}

view RungLabel(rung: Rung, height: Int) {
  <li
    class="rung scaled"
    class.bend={rung.is_bend()}
    class.blue={blues.is_blue(rung.note, workbench.root)}
    class.wanted={practice.hint?.uses_rung(rung) else false}
    class.sounding={rung.is_sounding(player.tones)}
    data-breath={rung.breath.name}
    style.--height="{height}"
  >
    <small>
      if rung.is_bend() { "bend " } else { "{rung.breath.name} " }
    </small>
    <b>{notes.letter(rung.note)}<sub>{notes.octave(rung.note)}</sub></b>
  </li>
}
