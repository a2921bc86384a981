// How a storm's code goes in the page's address.
import browser
import router
import ./link { Recipe }

// The code is in the query, so that opening a link always loads the page afresh.
const parameter = "storm"

pub fn link_to(recipe: Recipe) -> Text {
  "{window.origin}{window.location.pathname}?{parameter}={recipe.code()}"
}

pub fn code() -> Text? { router.query(parameter) }

// After this, a reload doesn't bring the link's storm back.
pub fn drop_code() {
  if code() is none { return }
  router.replace(Href.on_this_site(window.location.pathname) else "/")
}
