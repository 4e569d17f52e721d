import ./views/lanes { Lanes }

view Page() {
  <div class="app">
    <header class="masthead">
      <h1><span class="tombstone"></span>"Lemma Status Board"</h1>
    </header>
    <main class="workspace"><Lanes/></main>
  </div>
}
