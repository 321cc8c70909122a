// A chronology drill. The rules are in rules/, and what's saved is in library.stet.
import icons { Icon }
import site
import ./drill/drill { Drill }

const config = site.Config { base: "./" }

view Page() {
  <div class="shell">
    <header>
      <span class="brand"><Icon name={icons.anchor}/>"Among Anchors"</span>
    </header>
    <main><Drill/></main>
  </div>
}
