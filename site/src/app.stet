import widgets/toasts
import widgets/tooltips
import ./cellar/cellar
import ./cellar/hand
import ./desk/chart
import ./desk/controls
import ./desk/report
import ./play
import ./street/scene

view Page() {
  <main class="dark" on.keydown.escape={hand.let_go()} on.keydown={controls.press_key(event)}>
    <scene.Scene/>
    <cellar.Cellar/>
    <div class="desk"><report.Report/><controls.Controls/></div>
    <chart.Chart key={play.street_number}/>
    <toasts.ToastList/>
    <tooltips.Tooltips delay={500ms}/>
  </main>
}
