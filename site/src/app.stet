import widgets/toasts
import widgets/tooltips
import ./cellar/cellar
import ./cellar/hand
import ./street/scene

view Page() {
  <main class="dark" on.keydown.escape={hand.let_go()}>
    <scene.Scene/>
    <cellar.Cellar/>
    <toasts.ToastList/>
    <tooltips.Tooltips delay={500ms}/>
  </main>
}
