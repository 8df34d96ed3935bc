import ./street/scene

view Page() {
  <main class="dark">
    <scene.Scene/>
  </main>
}
