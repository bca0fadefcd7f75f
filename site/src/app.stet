import icons { Icon }
import site
import widgets/dialog
import widgets/tabs
import ./alarm { Chime, Speaker }
import ./navigation { Screen }
import ./notebook
import ./rules/outing { Outing }
import ./rules/storm { Storm }
import ./views/mixing { Mixing }
import ./views/practice_bar { PracticeBar }
import ./views/sampling { Sampling }
import ./views/setup { Setup, TableNeeded }

// There's often no signal at an outlet, so the page keeps a copy of itself.
const config = site.Config { offline: site.Offline { files: ["icon.svg"] } }

with Chime = Speaker {}

// A storm, a practice, a mixture or a reading is erased only after a yes.
claim before Outing.clear_storm() { dialog.confirm returned true }
claim before notebook.leave_practice() { dialog.confirm returned true }
claim before Outing.discard_jug() { dialog.confirm returned true }
claim before Outing.discard_half_pour() { dialog.confirm returned true }
claim before Storm.remove() { dialog.confirm returned true }

// A pour or a shortage is forgotten only after a yes, since its water is then counted on again.
claim before Outing.go_back(_, seen) { seen.latest_act() is :start or dialog.confirm returned true }

view Page() {
  <header class="masthead" id="top">
    <h1><Icon name={icons.cloud_rain}/>"Storm Sample Bottle Guide"</h1>
    <button
      class="ghost icon chime"
      aria-label="Chime"
      title="Chime"
      aria-pressed={alarm.is_on}
      on.click={alarm.toggle()}
    >
      <Icon name={if alarm.is_on { icons.bell_ring } else { icons.bell_off }}/>
    </button>
    <tabs.Tabs
      id="stages"
      aria-label="Stages"
      items={Screen.all}
      selected={navigation.screen}
      on.select={navigation.go_to(value)}
    >
      view label(screen) {
        <span class.calling={screen == :sample and alarm.due is not none}>{screen.label}</span>
      }
    </tabs.Tabs>
  </header>
  <main>
    if notebook.is_damaged {
      <p class="alert danger" role="alert">
        "What was last saved here can't be read, so it isn't being used."
      </p>
    }
    if notebook.practice is some(practice) { <PracticeBar practice={practice}/> }
    <tabs.Panel id="stages">
      // This takes the focus from a form that goes away. The panel would be outlined if it did.
      <div class="stage" tabindex="-1">
        match navigation.screen {
          :setup => <Setup/>
          _ if not notebook.notes.rating.is_usable() => <TableNeeded/>
          :sample => <Sampling/>
          :mix => <Mixing/>
        }
      </div>
    </tabs.Panel>
  </main>

  // Any tap on the page will do, so this needs no handler of its own.
  if alarm.needs_a_tap { <button class="wake">"Tap to let the chime ring"</button> }
  <dialog.ConfirmDialog/>
}
