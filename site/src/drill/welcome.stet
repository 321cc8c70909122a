// The first screen of a deck, and the one between rounds if there's no marked row to show.
import icons { Icon }
import ../library
import ../parts/appraise_button { AppraiseButton }
import ../parts/face { Face }
import ../screens { Screen }

pub view Welcome() {
  <header class="hero">
    <h1>"Know at once when a date is out of place."</h1>
    <p>
      "Drop each card among others whose dates are hidden. The drill tells one stray card from a "
      "whole school remembered too early, and rebuilds that school around dates you know."
    </p>
    <div class="row">
      if library.shelf == :own {
        <button class="primary" on.click={library.deal()}>"Deal a row of my cards"</button>
      } else {
        <button class="primary" on.click={library.deal()}>"Try an invented art history"</button>
        <button on.click={visit(:own, :cards)}>"Enter my own dates"</button>
      }
      <AppraiseButton/>
      <button on.click={visit(:sample, :timeline)}>"See a trainee who has shifted a school"</button>
    </div>
  </header>
  <Sampler/>
  <ul class="steps">
    <li>
      <h2><Icon name={icons.anchor}/>"Earn anchors"</h2>
      "Place a card right twice running, and it's pinned up as a neighbor for the others. Miss it "
      "once, and it has to earn that again."
    </li>
    <li>
      <h2><Icon name={icons.fold_horizontal}/>"Close the gaps"</h2>
      "Each clean row brings the neighbors nearer. Cards whose dates overlap are right in either "
      "order, and only the fewest that must move count as mistakes."
    </li>
    <li>
      <h2><Icon name={icons.hammer}/>"Rebuild what has slid"</h2>
      "When most of a school goes wrong in the same direction, you're told which way and how far, "
      "and you hang it again on your anchors."
    </li>
  </ul>
}

fn visit(shelf: library.Shelf, screen: Screen) {
  library.open(shelf)
  screens.go(screen)
}

// A picture of a row in play. Its cards are taken from all through the deck.
view Sampler() {
  live all = library.deck.cards
  live cards =
    @all.chunks(max(1, @all.size / 7)).list().first_items(7).map(some_cards => some_cards[0])

  <div class="wall sampler" aria-hidden="true">
    <div class="hang">
      for i, card in @cards {
        <div class="sample" class.lifted={i == 3}>
          <Face card={card} is_anchor={card.is_anchor(library.margin)}/>
        </div>
      }
    </div>
  </div>
}
