// A chronology drill. The rules are in rules/, and what's saved is in library.stet.
import icons { Icon }
import site
import widgets/dialog
import widgets/shortcuts
import widgets/toasts
import widgets/tooltips
import ./cards/cards { Cards }
import ./drill/drill { Drill }
import ./drill/placing
import ./library { Shelf }
import ./screens { Screen }
import ./timeline/timeline { Timeline }

const config = site.Config { base: "./" }

view Page() {
  var listener = shortcuts.Listener()

  fn press(key: KeyEvent) {
    if screens.current == :drill and @listener.press(key, placing.gap_keys) is some(at) {
      placing.place_next(at)
    }
  }

  <div class="shell" on.keydown={press(event)}>
    <Header/>
    <main key={library.shelf}>
      if library.is_unreadable {
        <p class="alert warning" role="alert">
          "What this browser saved for this deck couldn't be read, so it has started afresh."
        </p>
      }
      match screens.current {
        :drill | :timeline if not library.deck.can_deal() => <TooFewCards/>
        :drill => <Drill/>
        :timeline => <Timeline/>
        :cards => <Cards/>
      }
    </main>
    <dialog.ConfirmDialog/>
    <toasts.ToastList/>
    <tooltips.Tooltips delay={80ms}/>
  </div>
}

view TooFewCards() {
  <div class="empty">
    <Icon name={icons.layers}/>
    <h1>"A timeline needs at least two cards"</h1>
    <p>"Enter the events and periods that you want to learn. A dozen or more make a good drill."</p>
    <a class="button primary" href="?screen=cards">"Enter cards"</a>
  </div>
}

view Header() {
  <header>
    <span class="brand"><Icon name={icons.anchor}/>"Among Anchors"</span>
    <nav>
      for screen in Screen.all {
        <a href="?screen={screen.name}" aria-current={if screen == screens.current { "page" }}>
          <Icon name={screen.icon}/>{screen.label}
        </a>
      }
    </nav>
    <select aria-label="Deck" value={library.shelf} on.change={library.open(value)}>
      for shelf in Shelf.all { <option value={shelf.name}>{shelf.label}</option> }
    </select>
  </header>
}
