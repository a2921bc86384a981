// The card that says what's going on, and what to do next.
import ../address
import ../copier { Copier }
import ../game
import ../link { Recipe }
import ../opened_link
import ../player
import ../scene { Hunt, Review }
import ../theater
import ../words

pub view Prompt() {
  <section class="prompt">
    <div role="status">
      match theater.stage {
        :lobby(_) => match opened_link.standing {
          :friends(_) => <Invitation/>
          :own => <OwnLink/>
          :no_link | :unreadable => <Welcome/>
        }
        :hunt(hunt) => <Instructions hunt={hunt}/>
        :review(review) => <Verdict review={review}/>
      }
    </div>
    <footer>
      if not theater.is_hunting {
        <button class="primary" autofocus on.click={game.go_on()}>
          match game.onward {
            :reading => "See your reading"
            :friends_storm(_) if theater.stage is :lobby(_) => "Watch it"
            :friends_storm(_) => "Watch your friend's storm"
            :own_linked_storm => "Go back to your storm"
            :first_storm => "Begin the watch"
            :next_storm => "Next storm"
          }
        </button>
      } else if game.can_look_again {
        <button on.click={game.look_again()}>"Watch once more"</button>
      }
      if game.storm_to_send is some(recipe) {
        <CopyLink key={theater.scene_count} recipe={recipe}/>
      }
    </footer>
  </section>
}

// It answers in the card, since toasts are hidden until the storm has been answered.
view CopyLink(recipe: Recipe) {
  var is_copied: Bool? = none

  fn copy_link() {
    @is_copied = none
    @is_copied = (await Copier.write(address.link_to(recipe))) is :copied
  }

  <button class="copy" on.click={await copy_link()}>"Copy link"</button>
  <small role="status" class.caught={@is_copied == true} class.missed={@is_copied == false}>
    if @is_copied is some(is_copied) {
      if is_copied { "The link was copied." } else { "This browser wouldn't copy the link." }
    }
  </small>
}

view Welcome() {
  <h2>"One stone will cheat"</h2>
  <Unreadable/>
  <p>
    "Nine hailstones fall in each storm. Eight keep to the laws of motion, and one breaks them, once."
  </p>
  <p>
    "Click the one that feels wrong. On a first look, a click before it cheats is a miss. "
    "Each kind of cheat gets subtler as you catch it."
  </p>
}

view Invitation() {
  <h2>"A friend's storm"</h2>
  <Unreadable/>
  <p>"Nine hailstones will fall. Eight keep to the laws of motion, and one breaks them, once."</p>
  <p>
    "Click the one that feels wrong. On a first look, a click before it cheats is a miss. "
    "This storm won't count toward your record."
  </p>
}

view OwnLink() {
  <h2>"Your own storm"</h2>
  <p>
    "This link is to the storm that you've yet to answer. Here it has just the looks that are left, "
    "and your answer counts."
  </p>
  <p>"A friend who opens the link gets the same storm, with two looks of their own."</p>
}

view Unreadable() {
  if opened_link.standing is :unreadable {
    <p class="remark">"That link couldn't be read."</p>
  }
  if player.is_record_unreadable {
    <p class="remark">"Your saved record couldn't be read, so play starts afresh."</p>
  }
}

view Instructions(hunt: Hunt) {
  if theater.is_frozen {
    <h2>"Which one cheated?"</h2>
    <p>"Click it, or press its number. If you aren't sure, go with your gut."</p>
    if hunt.whose is :own(ticket) and not player.history.is_ticket_due(ticket) {
      <p class="remark">"Your record has moved on in another tab."</p>
    } else if not game.can_look_again {
      <p class="remark">"Both looks at this storm are used."</p>
    }
  } else {
    <h2>"Watch the hail"</h2>
    <p>
      "Click a stone as soon as it feels wrong, or keep your eye on it until the storm freezes."
    </p>
    if hunt.showing == :last_look {
      <p class="remark">"This is your last look at this storm."</p>
    }
  }
}

view Verdict(review: Review) {
  if review.answer is none {
    <h2>"An example"</h2>
  } else if review.is_catch() {
    <h2 class="caught">"Caught it"</h2>
    if review.answer?.is_second_look == true { <p class="remark">"It took a second look."</p> }
  } else if review.answer?.ruling == :too_soon {
    <h2 class="missed">"Too soon"</h2>
    <p class="remark">"No stone had cheated yet. One did later."</p>
  } else {
    <h2 class="missed">"It got away"</h2>
  }
  <p class="account">{words.account(review.round)}</p>
  if review.answer is some(answer) {
    <p class="consequence muted">
      match answer.effect {
        :counted(_, next_level) => "{words.level_change(answer.recipe.level, next_level)}"
        :overtaken(_) => "Your record has moved on in another tab, so this storm isn't counted."
        :friends => "This was a friend's storm, at level {answer.recipe.level}, and isn't counted."
      }
    </p>
  }
}
