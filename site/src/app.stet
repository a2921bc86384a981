import icons { Icon }
import widgets/dialog
import widgets/toasts
import widgets/tooltips
import ./copier { BrowserCopier, Copier }
import ./game
import ./presses
import ./record
import ./scene
import ./sound
import ./theater
import ./ticker
import ./views/controls { Controls }
import ./views/keys { KeyHints }
import ./views/prompt { Prompt }
import ./views/report { Report }
import ./views/senses { Senses, WatchDots }
import ./views/stage { Stage }
import ./views/waiting { Waiting }

with Copier = BrowserCopier {}

// The record is forgotten only after the player has said yes, and only an answer is added to it.
claim before game.start_over() { dialog.confirm returned true }
claim never uses record.Record.add except [scene.Hunt.answer]

claim never uses Storage.set except [
  game.next_storm,
  game.look_again,
  game.accuse,
  game.start_over,
  sound.toggle,
]

// Only a storm that's being put on the stage uses a look.
claim never uses record.Record.use_look except [scene.Hunt.next, scene.Hunt.second_look]

// Only a key, or a press that was checked to be a click or a tap, picks a stone.
claim never uses game.accuse except [presses.pick_stone, presses.click_number, keys.press]

task run_ticker { await ticker.run() }

view Page() {
  live sound_label = if sound.is_muted { "Turn the sound on" } else { "Turn the sound off" }

  <div class="game dark" class.hunting={theater.is_hunting} on.keydown={keys.press(event)}>
    <header>
      <h1>"The Impossible Hailstone"</h1>
      <WatchDots/>
      <button
        class="ghost icon"
        aria-label={@sound_label}
        data-tip={@sound_label}
        on.click={sound.toggle()}
      >
        <Icon name={if sound.is_muted { icons.volume_x } else { icons.volume_2 }}/>
      </button>
    </header>
    <main>
      <div id="theater">
        <Stage/>
        <Controls/>
      </div>
      <aside>
        <Prompt/>
        <Senses/>
        <KeyHints/>
      </aside>
    </main>
    <Waiting/>
    if game.is_report_open and game.can_open_report { <Report/> }
    <dialog.ConfirmDialog/>
    <toasts.ToastList/>
    <tooltips.Tooltips/>
  </div>
}
