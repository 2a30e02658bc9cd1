import widgets/dialog
import ./views/drill_screen { DrillScreen }

view Page() {
  <main class="page">
    <h1>"Reading Back a Lace Row"</h1>
    <DrillScreen/>
    <dialog.ConfirmDialog/>
  </main>
}
