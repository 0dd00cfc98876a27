import ./lookout_view { Lookout }

view Page() {
  <main class="dark">
    <header><h1>"Sounding the Delta"</h1></header>
    <div class="boat-side"><Lookout/></div>
  </main>
}
