// The strip under the stage. Nothing is ever laid over the stage itself, where it could hide a
// cheat.
import ../game
import ../physics { storm_ticks }
import ../storm { stone_count }

pub view Controls() {
  <div class="controls">
    if game.is_frozen {
      <div class="lineup" role="group" aria-label="The stones, from left to right">
        for number in 1..=stone_count {
          <button aria-label="Stone {number}" on.click={game.accuse_number(number)}>
            "{number}"
          </button>
        }
      </div>
    } else if game.is_hunting {
      <progress
        aria-label="Time until the storm freezes"
        max={storm_ticks}
        value={game.clock}
      ></progress>
    } else if game.stage is :lobby(_) {
      <p class="muted">"Every stone in this storm is honest. Get a feel for how they move."</p>
    }
  </div>
}
