import ./stage { Stage }
import ./tray { Tray }

view Page() {
  <main class="dark">
    <header>
      <h1>"The Money Changer’s Counter"</h1>
    </header>
    <Stage/>
    <Tray/>
  </main>
}
