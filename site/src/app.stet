import ./views/controls { Controls }
import ./views/prompt { Prompt }
import ./views/stage { Stage }

view Page() {
  <div class="game dark">
    <header>
      <h1>"The Impossible Hailstone"</h1>
    </header>
    <main>
      <div class="theater">
        <Stage/>
        <Controls/>
      </div>
      <aside>
        <Prompt/>
      </aside>
    </main>
  </div>
}
