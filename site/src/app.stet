import ./views/grid { Grid }

view Page() {
  <div class="app">
    <header><h1>"Mark the Table’s Parts"</h1></header>
    <main><Grid/></main>
  </div>
}
