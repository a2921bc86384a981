// The link that opened the page, and what it means for this player.
import ./address
import ./link { Recipe }
import ./player
import ./record { Record }

// A link is the player's `own` while its storm is the one that they've yet to answer. So its
// standing can change, as when they answer in another tab or start over.
pub type Standing = no_link | unreadable | own | friends(Recipe)

var code = address.code()
pub live standing = standing_of(@code, player.history)

fn standing_of(code: Text?, history: Record) -> Standing {
  text = code else return :no_link
  recipe = Recipe.from_code(text) else return :unreadable
  if history.is_recipe_due(recipe) { :own } else { :friends(recipe) }
}

// The link has no more to offer once any storm begins.
pub fn forget() { @code = none }
