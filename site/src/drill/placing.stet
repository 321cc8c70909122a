// The row and the hand, while she drops the cards. No date is anywhere in this markup.
import icons { Icon }
import extra/sortable
import widgets/shortcuts
import ../library
import ../parts/face { Face }
import ../rules/round { Piece, Round }

// The board's two lists.
const row_list = 0
const hand_list = 1

pub view Placing(round: Round) {
  var is_wide = fits_across()

  task follow_width {
    loop {
      await Window.wait_for(["resize"])
      @is_wide = fits_across()
    }
  }

  <header class="heading">
    <hgroup><h1>{title(round)}</h1><p>{instructions(round)}</p></hgroup>
  </header>
  <Board key={@is_wide} round={round} flow={if @is_wide { :across } else { :down }}/>
}

// The style sheets stack the cards at this same width.
fn fits_across() -> Bool { Window.matches_media("(min-width: 960px)") }

fn title(round: Round) -> Text {
  match round.purpose {
    :drill if round.anchors().is_empty() => "Put the cards in order"
    :drill => "Drop each card among the anchors"
    :probe(school) => "One stray, or all of {school}?"
    :rebuild(school) => "Hang {school} again"
  }
}

fn instructions(round: Round) -> Str {
  match round.purpose {
    :drill if not library.deck.cards.any(card => card.is_settled()) =>
      "You have no anchors yet. A card becomes one when you've placed it right twice running."
    :drill if not library.deck.cards.any(card => card.is_anchor(library.margin)) => "You have no anchors, since wrong years bar the cards that you know. Appraise them to lift that."
    :drill if round.anchors().is_empty() =>
      "No card is pinned this time, since your anchors are being asked again."
    :drill => "The pinned cards are ones that you know, and they're already in order."
    :probe(_) => "You missed one of its cards, so here are some others. Have they slipped too?"
    :rebuild(_) => "These are the same anchors, now with the dates hidden."
  }
}

view Board(round: Round, flow: sortable.Flow) {
  live lists: List<List<Piece>> = [
    round.row,
    round.hand.map(card => Piece { card, is_pinned: false }),
  ]
  live board = sortable.board(
    @lists,
    piece => piece.card.id,
    piece => piece.card.title,
    flow: flow,
    on.move: drop(value),
  )

  <div
    class="table"
    class.placed={round.hand.is_empty()}
    class.dragging={@board.holding is not none}
  >
    <section class="wall" aria-label="The row">
      <div class="arrow" aria-hidden="true"><span>"Earlier"</span><span>"Later"</span></div>
      <div class="rail">
        <sortable.Column board={@board} index={row_list} label="Row" class="hang row-cards">
          view row(piece) { <Hung piece={piece} round={round}/> }
        </sortable.Column>
        if round.row.is_empty() { <Gap round={round} at={0} class="first"/> }
      </div>
    </section>
    <section class="tray" aria-label="Your hand">
      <sortable.Column board={@board} index={hand_list} label="Hand" class="hang hand-cards">
        view row(piece) {
          <Face card={piece.card} class.next={round.hand.first()?.id == piece.card.id}/>
        }
      </sortable.Column>
      <Prompt round={round}/>
    </section>
  </div>
}

fn drop(move: sortable.Move<Int>) {
  if move.to.list == row_list {
    library.place(move.id, move.to.index)
  } else {
    library.hold(move.id, move.to.index)
  }
}

// A card in the row, with the gap before it, and the one after it if it's the last.
view Hung(piece: Piece, round: Round) {
  at = round.row.find(piece)

  if at is some(index) { <Gap round={round} at={index}/> }
  <Face
    card={piece.card}
    is_anchor={piece.is_pinned}
    on.pointerdown={if piece.is_pinned { event.stop_propagation() }}
  />
  if at == round.row.size - 1 { <Gap round={round} at={round.row.size} class="last"/> }
}

// A button that puts the hand's first card here, for anyone who would rather not drag.
view Gap(round: Round, at: Size, ...button) {
  card = round.hand.first() else return
  <button
    class="plain gap"
    aria-label="Put {card.title} {whereabouts(round.row, at)}"
    on.pointerdown={event.stop_propagation()}
    on.click={place_next(at)}
    ...
  >
    <span>{at + 1}</span>
  </button>
}

fn whereabouts(row: [Piece], at: Size) -> Text {
  if row.get(at) is some(next) { return "before {next.card.title}" }
  if row.is_empty() { "in the row" } else { "last" }
}

view Prompt(round: Round) {
  <div class="prompt">
    if round.hand.first() is some(card) {
      <p>"Where does " <strong>{card.title}</strong> " go?"</p>
      <small>"Drag it to the row, or press a gap's number. {round.hand.size} to place."</small>
    } else {
      <button class="primary" autofocus on.click={library.check()}>
        <Icon name={icons.eye}/>"Check the row"
      </button>
      <small>"You can still move any card that isn't pinned."</small>
    }
  </div>
}

// A digit puts the hand's first card in the gap that has that number.
pub live gap_keys: List<shortcuts.Command<Size>> = match library.deck.stage {
  :placing(round) if not round.hand.is_empty() => List.filled_by(round.row.size + 1, at => {
    shortcuts.Command {
      id: at,
      label: "Put the card {whereabouts(round.row, at)}",
      keys: "{at + 1}",
    }
  })
  else => []
}

pub fn place_next(at: Size) {
  if library.deck.stage is :placing(round) and round.hand.first() is some(card) {
    library.place(card.id, at)
  }
}
