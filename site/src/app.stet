import widgets/dialog
import widgets/tabs
import ./rules/cause { Cause }
import ./views/drill_screen { DrillScreen }
import ./views/guide_screen { GuideScreen }
import ./views/practice_screen { PracticeScreen }
import ./views/scrolling

table Screen | title: Str {
  drill      | "Drill"
  practice   | "Free practice"
  guide      | "Field guide"
}

var screen = Screen.drill

fn practice(cause: Cause) {
  practice_screen.choose(cause)
  @screen = :practice
  scrolling.focus_headline()
}

view Page() {
  <main class="page">
    <header class="masthead">
      <hgroup>
        <h1>"Reading Back a Lace Row"</h1>
        <p>"Compare the needle with the chart, find the first slip, and name its cause."</p>
      </hgroup>
      <tabs.Tabs
        id="screens"
        aria-label="Screens"
        items={Screen.all}
        selected={@screen}
        on.select={@screen = value}
      >
        view label(choice) { {choice.title} }
      </tabs.Tabs>
    </header>
    <tabs.Panel id="screens">
      match @screen {
        :drill => <DrillScreen/>
        :practice => <PracticeScreen/>
        :guide => <GuideScreen on.practice={practice(value)}/>
      }
    </tabs.Panel>
    <dialog.ConfirmDialog/>
  </main>
}
