import ./scene { Scene }

view Page() {
  <main class="dark">
    <Scene/>
  </main>
}
