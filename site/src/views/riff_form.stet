// The name and the tab of a riff that's being typed.
import ../rules/draft { Draft }
import ../rules/tunings { Tuning }
import ../state/editor
import ../state/keyboard
import ../state/workbench

pub view RiffForm(typed: Draft) {
  <form aria-label="Riff editor" on.submit={editor.save()}>
    <label>
      "Name"
      <input
        id="riff-name"
        autocomplete="off"
        aria-invalid={editor.lacks_name}
        value={typed.name}
        on.input={editor.set_name(value)}
        on.keydown={keyboard.type_text(event)}
      />
    </label>
    if editor.lacks_name { <p role="alert">"Give the riff a name."</p> }
    <label>
      "Tab"
      <textarea
        autocapitalize="off"
        autocorrect="off"
        spellcheck="false"
        aria-describedby="tab-hint"
        aria-invalid={editor.tab_mistake is not none}
        value={typed.tab}
        on.input={editor.set_tab(value)}
        on.keydown={keyboard.type_text(event)}
      ></textarea>
    </label>
    if typed.original is some(original) and original.harp != workbench.tuned {
      <p class="tuning">
        "This tab is still written for {Tuning.of(original.harp)?.title else "the tuning that it was opened in"}."
      </p>
    }
    if editor.tab_mistake is some(words) { <p role="alert">{words}</p> }
    <div class="row">
      <button class="primary">"Save"</button>
      <button type="button" class="ghost" on.click={editor.close()}>"Cancel"</button>
    </div>
    <dl id="tab-hint">
      <dt>"4 -4"</dt><dd>"Blow 4, and draw 4"</dd>
      <dt>"-3' -3\""</dt><dd>"Bend one semitone, and two"</dd>
      <dt>"-123"</dt><dd>"A chord"</dd>
      <dt>"Bb5 C#5"</dt><dd>"Notes by name"</dd>
      <dt>"."</dt><dd>"A rest"</dd>
      <dt>"-4:2"</dt><dd>"Two thirds of a beat, and not one beat"</dd>
    </dl>
  </form>
}
