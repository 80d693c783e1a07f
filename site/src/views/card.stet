// The card with the steps that are being taught, whether a lesson's or a riff's.
import icons { Icon }
import ../rules/step { Step }
import ../state/panels
import ../state/practice
import ../state/show_me
import ../state/workbench

pub view Card(title: Str, children: view()) {
  <article>
    <h2>{title}</h2>
    children()
    <ol id="steps" class="riff" aria-label="Riff">
      for i, step in practice.steps key i { <RiffStep index={i} step={step}/> }
    </ol>
    <div class="row">
      if show_me.step_shown is none {
        <button on.click={show_me.start()}><Icon name={icons.play}/>"Show me"</button>
      } else {
        <button on.click={show_me.stop()}><Icon name={icons.square}/>"Stop"</button>
      }
      if practice.out_of_reach > 0 {
        <button class="primary" on.click={panels.open(:retune)}>"Retune a reed"</button>
      }
      if practice.has_begun {
        <button class="ghost" on.click={practice.start_over()}>"From the top"</button>
      }
    </div>
  </article>
}

view RiffStep(index: Int, step: Step) {
  way = step.way(workbench.tuned)

  <li
    class.bend={(way?.pull else 0) > 0}
    class.rest={step.is_rest()}
    class.played={
      (practice.has_begun and index < practice.steps_done) or index == show_me.step_shown
    }
    aria-current={if index == practice.steps_done { "step" } else { none }}
    data-breath={way?.breath?.name}
  >
    <b>"{step.tab(workbench.tuned)} "</b>
    <small>{step.target?.name() else "rest"}</small>
  </li>
}
