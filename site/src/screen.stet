// Which screen is showing. It's in the query, so that it outlasts a reload on any static host.
import router

pub type Screen = park | mine | workshop

pub live current: Screen = Screen.from_name(router.query("screen") else "") else :park

pub fn show(screen: Screen) {
  if screen != @current { router.push(address_of(screen)) }
}

pub fn address_of(screen: Screen) -> Href {
  path = router.url.cut('#').0.cut('?').0
  Href.on_this_site(if screen == :park { path } else { "{path}?screen={screen.name}" }) else "/"
}
