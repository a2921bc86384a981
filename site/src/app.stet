import widgets/dialog
import widgets/toasts
import widgets/tooltips
import ./game
import ./views/controls { Controls }
import ./views/prompt { Prompt }
import ./views/report { Report }
import ./views/senses { Senses, WatchDots }
import ./views/stage { Stage }

view Page() {
  <div class="game dark">
    <header>
      <h1>"The Impossible Hailstone"</h1>
      <WatchDots/>
    </header>
    <main>
      <div class="theater">
        <Stage/>
        <Controls/>
      </div>
      <aside>
        <Prompt/>
        <Senses/>
      </aside>
    </main>
    if game.is_report_open and game.can_open_report { <Report/> }
    <dialog.ConfirmDialog/>
    <toasts.ToastList/>
    <tooltips.Tooltips/>
  </div>
}
