// The screen is in the query string, so that Back works and any static host can serve the page.
import icons
import router

pub table Screen | label: Str | icon: icons.Drawing {
  drill          | "Drill"    | icons.gallery_horizontal
  timeline       | "Timeline" | icons.chart_gantt
  cards          | "Cards"    | icons.layers
}

pub live current = Screen.from_name(router.query("screen") else "") else :drill

pub fn go(screen: Screen) { router.push("?screen={screen.name}") }
