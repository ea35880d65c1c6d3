import ./stage { Stage }

view Page() {
  <main class="game dark">
    <div class="stage"><Stage/></div>
    <div class="panel"><h1>"The Marionette Climbs"</h1></div>
  </main>
}
