import widgets/toasts
import widgets/tooltips
import ./cellar/cellar
import ./cellar/hand
import ./desk/controls
import ./street/scene

view Page() {
  <main class="dark" on.keydown.escape={hand.let_go()} on.keydown={controls.press_key(event)}>
    <scene.Scene/>
    <cellar.Cellar/>
    <div class="desk"><controls.Controls/></div>
    <toasts.ToastList/>
    <tooltips.Tooltips delay={500ms}/>
  </main>
}
