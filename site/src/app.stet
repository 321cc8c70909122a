// A chronology drill. The rules are in rules/, and what's saved is in library.stet.
import icons { Icon }
import site
import widgets/shortcuts
import widgets/tooltips
import ./drill/drill { Drill }
import ./drill/placing
import ./library { Shelf }
import ./screens { Screen }
import ./timeline/timeline { Timeline }

const config = site.Config { base: "./" }

view Page() {
  var listener = shortcuts.Listener()

  fn press(key: KeyEvent) {
    if screens.current == :drill and @listener.press(key, placing.gap_keys) is some(at) {
      placing.place_next(at)
    }
  }

  <div class="shell" on.keydown={press(event)}>
    <Header/>
    <main key={library.shelf}>
      match screens.current {
        :drill => <Drill/>
        :timeline => <Timeline/>
      }
    </main>
    <tooltips.Tooltips delay={80ms}/>
  </div>
}

view Header() {
  <header>
    <span class="brand"><Icon name={icons.anchor}/>"Among Anchors"</span>
    <nav>
      for screen in Screen.all {
        <a href="?screen={screen.name}" aria-current={if screen == screens.current { "page" }}>
          <Icon name={screen.icon}/>{screen.label}
        </a>
      }
    </nav>
    <select aria-label="Deck" value={library.shelf} on.change={library.open(value)}>
      for shelf in Shelf.all { <option value={shelf.name}>{shelf.label}</option> }
    </select>
  </header>
}
