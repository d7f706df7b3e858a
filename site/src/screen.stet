// Which screen is showing. It's in the query, so that it outlasts a reload on any static host.
import router

pub type Screen = park | mine | workshop

pub live current: Screen = Screen.from_name(router.query("screen") else "") else :park

pub fn show(screen: Screen) {
  if screen == @current { return }
  router.push(if screen == :park { home() } else { "?screen={screen.name}" })
}

// The page's path, with no query or fragment.
pub fn home() -> Href {
  Href.on_this_site(router.url.cut('#').0.cut('?').0) else "/"
}
