import ./bench_view { Bench }
import ./board_view { Board }
import ./keys

view Page() {
  <main class="room dark" on.keydown={keys.press(event)}>
    <header class="top"><h1>"The Tangled Patch Room"</h1></header>
    <Board/>
    <Bench/>
  </main>
}
