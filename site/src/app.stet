import widgets/tooltips
import ./views/controls { Controls }
import ./views/prompt { Prompt }
import ./views/senses { Senses, WatchDots }
import ./views/stage { Stage }

view Page() {
  <div class="game dark">
    <header>
      <h1>"The Impossible Hailstone"</h1>
      <WatchDots/>
    </header>
    <main>
      <div class="theater">
        <Stage/>
        <Controls/>
      </div>
      <aside>
        <Prompt/>
        <Senses/>
      </aside>
    </main>
    <tooltips.Tooltips/>
  </div>
}
