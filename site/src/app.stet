// A chronology drill. The rules are in rules/, and what's saved is in library.stet.
import icons { Icon }
import site
import widgets/shortcuts
import ./drill/drill { Drill }
import ./drill/placing

const config = site.Config { base: "./" }

view Page() {
  var listener = shortcuts.Listener()

  <div class="shell" on.keydown={if @listener.press(event, placing.gap_keys) is some(at) { placing.place_next(at) }}>
    <header>
      <span class="brand"><Icon name={icons.anchor}/>"Among Anchors"</span>
    </header>
    <main><Drill/></main>
  </div>
}
