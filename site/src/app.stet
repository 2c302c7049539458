import ./stage { Stage }

view Page() {
  <main class="dark">
    <header>
      <h1>"The Money Changer’s Counter"</h1>
    </header>
    <Stage/>
  </main>
}
