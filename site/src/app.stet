import ./lobby { Lobby }

view Page() {
  <main class="studio dark">
    <h1>"The Host Hesitates"</h1>
    <Lobby/>
  </main>
}
