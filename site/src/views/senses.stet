// How far the player has got with each kind of violation, and through the present watch.
import icons { Icon }
import widgets/dialog
import ../game
import ../level { top_level }
import ../player
import ../record { Outcome, storms_a_watch }
import ../theater
import ../violation { Kind }
import ../words

pub view Senses() {
  <section class="senses" aria-label="Your four senses">
    <ul>
      for kind in Kind.all { <Sense kind={kind}/> }
    </ul>
    <footer>
      if player.history.outcomes.size < storms_a_watch {
        <small>"Your reading comes after {storms_a_watch} storms."</small>
      } else {
        <button class="small" disabled={theater.is_hunting} on.click={game.open_report()}>
          "Your reading"
        </button>
      }
      if not player.history.outcomes.is_empty() {
        <button
          class="ghost small"
          disabled={theater.is_hunting}
          on.click={await ask_to_start_over()}
        >
          "Start over"
        </button>
      }
    </footer>
  </section>
}

fn ask_to_start_over() {
  detail = "Your catches will be forgotten, and every kind will go back to level 1."
  if await dialog.confirm(
    "Start over?",
    detail: detail,
    accept: "Forget them",
    is_destructive: true,
  ) {
    game.start_over()
  }
}

view Sense(kind: Kind) {
  live held = record.level_held(player.history.outcomes, kind)

  <li>
    <Sketch kind={kind}/>
    <div>
      <strong>{words.title(kind)}</strong>
      <div class="rungs" aria-hidden="true">
        for rung in 1..=top_level { <span class.reached={rung <= @held}></span> }
      </div>
      <small>"Level {@held} · {words.tally(player.history.outcomes, kind)}"</small>
    </div>
    <button
      class="ghost icon"
      aria-label="Show an example: {words.title(kind)}"
      data-tip="Show an example"
      disabled={theater.is_hunting}
      on.click={game.show_example(kind)}
    >
      <Icon name={icons.eye}/>
    </button>
  </li>
}

// Each sketch has the way in, and then the two ways on.
table strokes(kind: Kind) -> (Str, Str, Str) {
  :high_bounce => ("M5 12Q11 20 15 38", "M15 38Q25 14 35 34", "M15 38Q26 -12 42 14")
  :wrong_angle => ("M7 6Q17 18 23 38", "M23 38Q30 18 41 22", "M23 38Q25 20 22 6")
  :early_turn  => ("M6 4Q12 12 16 23", "M16 23L21 38Q29 20 40 26", "M16 23Q25 2 38 9")
  :slow_fall   => ("M5 5Q11 7 16 13", "M16 13Q24 23 28 38", "M16 13Q26 20 40 22")
}

pub view Sketch(kind: Kind) {
  <svg class="sketch" viewBox="0 0 46 46" aria-hidden="true">
    <path class="ice" d="M3 41H43"/>
    <path d={strokes(kind).0}/>
    <path class="honest" d={strokes(kind).1}/>
    <path class="false" d={strokes(kind).2}/>
  </svg>
}

// A dot for each storm of the watch that's on the stage.
pub view WatchDots() {
  live answered: List<Outcome> = player.history.watch_of(game.storm_number)

  <div class="watch">
    <span>
      "Watch {game.storm_number / storms_a_watch + 1}, storm {game.storm_number % storms_a_watch + 1} of {storms_a_watch}"
    </span>
    <div
      class="dots"
      role="img"
      aria-label="{@answered.count(it => it.is_caught)} of {@answered.size} caught"
    >
      for i in 0..storms_a_watch {
        outcome = @answered.get(i)
        <span
          class.hit={outcome?.is_caught == true}
          class.miss={outcome?.is_caught == false}
        ></span>
      }
    </div>
  </div>
}
