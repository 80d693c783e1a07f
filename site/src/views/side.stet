// The panels beside the harmonica.
import widgets/tabs
import ../state/panels { Panel }
import ./blues_notes { BluesNotes }
import ./help { Help }
import ./lesson { CurrentLesson, LessonList }
import ./reed_table { ReedTable, TuningPicker }
import ./songs { Songbook }

pub view Side() {
  <aside>
    <tabs.Tabs
      id="side"
      aria-label="Panels"
      items={Panel.all}
      selected={panels.current}
      // Here these arrows choose a panel, so they mustn't move the mouth too.
      on.keydown={if event.key is "ArrowLeft" | "ArrowRight" { event.stop_propagation() }}
      on.select={panels.open(value)}
    >
      view label(panel) { {panel.title} }
    </tabs.Tabs>
    <tabs.Panel id="side" class="stack panel">
      match panels.current {
        :learn => {
          <CurrentLesson/>
          <LessonList/>
        }
        :retune => {
          <BluesNotes/>
          <TuningPicker/>
          <ReedTable/>
        }
        :songbook => <Songbook/>
        :help => <Help/>
      }
    </tabs.Panel>
  </aside>
}
