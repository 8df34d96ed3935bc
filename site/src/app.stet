import ./cellar/cellar
import ./street/scene

view Page() {
  <main class="dark">
    <scene.Scene/>
    <cellar.Cellar/>
  </main>
}
