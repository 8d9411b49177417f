import ./board { Board }

view Page() {
  <main class="dark">
    <h1>"Slow Light " <em>"for a Ruby"</em></h1>
    <div class="stage"><Board/></div>
  </main>
}
