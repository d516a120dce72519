import ./views/paper { Paper }

view Page() {
  <div class="table light">
    <header class="masthead"><h1>"The Soggy " <span>"Bowling Sheet"</span></h1></header>
    <main><Paper/></main>
  </div>
}
