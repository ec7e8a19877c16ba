import ./board_view { Board }

view Page() {
  <main class="room dark">
    <header class="top"><h1>"The Tangled Patch Room"</h1></header>
    <Board/>
  </main>
}
