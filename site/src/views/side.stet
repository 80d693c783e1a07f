// The panels beside the harmonica.
import widgets/tabs
import ../state/practice { Panel }
import ./blues_notes { BluesNotes }
import ./lesson { CurrentLesson, LessonList }
import ./reed_table { ReedTable, TuningPicker }

pub view Side() {
  <aside>
    <tabs.Tabs
      id="side"
      aria-label="Panels"
      items={Panel.all}
      selected={practice.panel}
      on.select={practice.open(value)}
    >
      view label(panel) { {panel.title} }
    </tabs.Tabs>
    <tabs.Panel id="side" class="stack panel">
      match practice.panel {
        :learn => {
          <CurrentLesson/>
          <LessonList/>
        }
        :retune => {
          <BluesNotes/>
          <TuningPicker/>
          <ReedTable/>
        }
      }
    </tabs.Panel>
  </aside>
}
