import icons { Icon }
import widgets/dialog
import widgets/tabs
import ./navigation { Screen }
import ./notebook
import ./views/mixing { Mixing }
import ./views/practice_bar { PracticeBar }
import ./views/sampling { Sampling }
import ./views/setup { Setup, TableNeeded }

view Page() {
  <header class="masthead" id="top">
    <h1><Icon name={icons.cloud_rain}/>"Storm Sample Bottle Guide"</h1>
    <tabs.Tabs
      id="stages"
      aria-label="Stages"
      items={Screen.all}
      selected={navigation.screen}
      on.select={navigation.go_to(value)}
    >
      view label(screen) { {screen.label} }
    </tabs.Tabs>
  </header>
  <main>
    if notebook.practice is some(practice) { <PracticeBar practice={practice}/> }
    <tabs.Panel id="stages">
      match navigation.screen {
        :setup => <Setup/>
        _ if not notebook.notes.rating.is_usable() => <TableNeeded/>
        :sample => <Sampling/>
        :mix => <Mixing/>
      }
    </tabs.Panel>
  </main>
  <dialog.ConfirmDialog/>
}
