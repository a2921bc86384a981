// The dialog that gives the player's reading at the end of a watch.
import icons { Icon }
import extra/data_table
import widgets/dialog
import widgets/toasts
import ../copier { Copier }
import ../game
import ../level { top_level }
import ../player
import ../points { most_watches }
import ../reading { Reading }
import ../record { Outcome }
import ../words
import ./senses { Sketch }

pub view Report() {
  live latest = Reading.of(player.history)
  live watches = @latest.last_watch.with_noun("watch", "watches")

  <dialog.Dialog class="report" aria-label="Your reading" on.close={game.close_report()}>
    <p class="eyebrow">"Your reading, after {@watches}"</p>
    <h2 tabindex="-1" autofocus>{@latest.headline()}</h2>
    if @latest.caution() is some(caution) { <p class="caution">{caution}</p> }
    <Bars latest={@latest}/>
    <p class="scoring muted">
      "Each answer earns its kind as many points as the level that it leaves that kind at, and "
      "these are the points from {@latest.watches_text()}. Only the latest {most_watches} whole watches count. "
      "The higher a kind's level, the less it can stray before you notice."
    </p>
    <Details latest={@latest}/>
    <footer>
      <button class="ghost" on.click={game.close_report()}>"Close"</button>
      <button on.click={await copy_reading(@latest)}>
        <Icon name={icons.clipboard}/>"Copy to share"
      </button>
      <button class="primary" on.click={game.next_storm()}>"Keep watching"</button>
    </footer>
  </dialog.Dialog>
}

fn copy_reading(latest: Reading) {
  if (await Copier.write(latest.to_share())) is :copied {
    toasts.show("Your reading is on the clipboard.", kind: :success)
  } else {
    toasts.show("This browser wouldn't copy it.", kind: :error)
  }
}

view Bars(latest: Reading) {
  <ol class="bars" aria-label="Points">
    for row in latest.rows key row.kind {
      <li>
        <span class="name">{words.title(row.kind)}</span>
        <span class="track" aria-hidden="true">
          <span class="bar" style.width="{100.0 * latest.fraction(row)}%"></span>
        </span>
        <span><strong>"{row.points}"</strong>" points"</span>
      </li>
    }
  </ol>
}

view Details(latest: Reading) {
  live columns = [
    data_table.column("kind", "Cheat", sortable: false),
    data_table.column("level", "Level", sortable: false),
    data_table.column("caught", "Caught", sortable: false),
    data_table.column("caught_on_first_look", "On first look", sortable: false),
    data_table.column("subtlest", "Subtlest catch", sortable: false),
    data_table.column("seen", "Storm by storm", sortable: false),
  ]
  live details = data_table.table(latest.rows, row => row.kind.name, @columns)

  <data_table.Table table={@details} label="Your four senses">
    view cell(row, field) {
      match field {
        "kind" => <span class="kind"><Sketch kind={row.kind}/>{words.title(row.kind)}</span>
        "level" => <strong class="level">"{row.level}"</strong>
        "caught" => "{row.caught} of {row.seen}"
        "caught_on_first_look" => "{row.caught_on_first_look}"
        "subtlest" => <span class="subtlest">{row.subtlest_text()}</span>
        else => <Staircase outcomes={latest.outcomes.filter(outcome => outcome.kind == row.kind)}/>
      }
    }
  </data_table.Table>
}

const most_steps = 12

// The levels of a kind's latest storms, with a full dot for a catch and a hollow one for a miss.
view Staircase(outcomes: List<Outcome>) {
  live steps: List<Outcome> = outcomes[max(0, outcomes.size - most_steps)..]
  live points = List.filled_by(@steps.size, i => {
    (6 + 108 * i / max(@steps.size - 1, 1), 5 + 4 * (top_level - @steps[i].level))
  })

  <svg
    class="staircase"
    viewBox="0 0 120 46"
    role="img"
    aria-label="Levels {@steps.map(step => "{step.level}").join(", ")}"
  >
    <polyline points={@points.map(((x, y)) => "{x},{y}").join(" ")}/>
    for i, step in @steps key i {
      <circle class.hit={step.is_caught} cx={@points[i].0} cy={@points[i].1} r="3.4"/>
    }
  </svg>
}
