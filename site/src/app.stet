import ./rehearsal { Rehearsal }

view Page() {
  <main class="dark">
    <h1>"The Host Hesitates"</h1>
    <Rehearsal host={:monty}/>
  </main>
}
