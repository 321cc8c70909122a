// The screen where she enters her own cards, or looks through the invented ones.
import browser
import icons { Icon }
import widgets/dialog
import ../library
import ../rules/card_list
import ./form { CardForm }
import ./listing { Listing }
import ./paste { PasteDialog }

pub view Cards() {
  var is_pasting = false
  live is_own = library.shelf == :own
  live count = library.deck.cards.size.with_noun("card", "cards")

  <header class="heading">
    <hgroup>
      <h1>
        if @is_own { "My own cards" } else { "The art of Orrevane" }
      </h1>
      if @is_own {
        <p>
          "{@count}, kept in this browser. Give cards a school, and the drill can tell when it has shifted."
        </p>
      } else {
        <p>"{@count} from an island that never was. Every name and date here is invented."</p>
      }
    </hgroup>
    <div class="row">
      if library.deck.rounds > 0 {
        <button class="ghost" on.click={await start_over()}>
          <Icon name={icons.rotate_ccw}/>"Start over"
        </button>
      }
      if @is_own and not library.deck.cards.is_empty() {
        <button class="ghost" on.click={download()}><Icon name={icons.download}/>"Download"</button>
      }
      if @is_own {
        <button on.click={@is_pasting = true}>
          <Icon name={icons.clipboard_list}/>"Paste a list"
        </button>
      } else {
        <button on.click={library.open(:own)}>"Enter my own dates"</button>
      }
    </div>
  </header>
  if @is_own {
    <section class="card" aria-label="Add a card">
      <CardForm on.save={Window.focus("new-title")}>
        <button class="primary"><Icon name={icons.plus}/>"Add card"</button>
        if library.deck.can_deal() {
          <a class="button ghost end" href="?screen=drill">
            "Drill these cards" <Icon name={icons.arrow_right}/>
          </a>
        }
      </CardForm>
    </section>
  }
  if @is_pasting { <PasteDialog on.close={@is_pasting = false}/> }
  <div><Listing is_editable={@is_own}/></div>
}

fn download() {
  // Without the byte-order mark, Excel garbles accents and the dash in a range.
  Files.download(File(["\u{feff}{card_list.write(library.deck.cards)}"], "cards.csv"))
}

fn start_over() {
  detail = if library.shelf == :sample {
    "It goes back to where the trainee left it."
  } else {
    "Your answers and anchors are forgotten. The cards stay."
  }

  is_sure = await dialog.confirm(
    "Start this deck over?",
    detail: detail,
    accept: "Forget my answers",
    is_destructive: true,
  )

  if is_sure { library.start_over() }
}
