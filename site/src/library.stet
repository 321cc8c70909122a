// The decks, which are saved in the browser, and everything that she can do to the one that's open.
import json { Json }
import locale
import storage
import time
import ./rules/card { Card, Margin }
import ./rules/card_list { Item }
import ./rules/deck { Deck, Removed }
import ./rules/entry { Entry, Problem }
import ./rules/invented
import ./rules/sheet { Reply }
import ./rules/span { Year }
import ./rules/trainee

pub table Shelf | label: Str {
  invented      | "Invented history"
  own           | "My own cards"
  sample        | "A sample trainee"
}

Shelf is Json

const untouched_orrevane = invented.orrevane()
const trainees_orrevane = trainee.sample()

// Each deck has a slot to itself, so that damage to one can't take the others with it.
live chosen = storage.slot("anchors.shelf", Shelf.invented)

live invented_deck =
  storage.slot("anchors.invented", untouched_orrevane, from_text: Deck.from_saved)

live own_deck = storage.slot("anchors.own", Deck(), from_text: Deck.from_saved)
live sample_deck = storage.slot("anchors.sample", trainees_orrevane, from_text: Deck.from_saved)

// A tab starts with the deck that was last chosen. It doesn't follow other tabs after that, or it
// would lose what she was typing.
pub var shelf = @chosen.value

pub live deck = match @shelf {
  :invented => @invented_deck.value
  :own => @own_deck.value
  :sample => @sample_deck.value
}

pub live margin = @deck.margin

// The storage keeps a copy of what it couldn't read, so her cards aren't erased.
pub live is_unreadable = match @shelf {
  :invented => @invented_deck.is_unreadable
  :own => @own_deck.is_unreadable
  :sample => @sample_deck.is_unreadable
}

// The schools in the order that they were entered, which decides each one's color and pictures.
pub live school_names =
  Set.of(@deck.cards.map(card => card.school)).keys().filter(name => name != "")

fn change(make_change: pure fn(edit Deck)) {
  match @shelf {
    :invented => @invented_deck.change(make_change)
    :own => @own_deck.change(make_change)
    :sample => @sample_deck.change(make_change)
  }
}

pub fn open(next: Shelf) {
  @shelf = next
  @chosen.set(next)
}

fn new_seed() -> Int { Random.below(1_000_000_000) }

pub fn deal() {
  seed = new_seed()
  change(it => it.deal(seed))
}

pub fn hide_dates() { change(it => it.hide_dates()) }

pub fn place(id: Int, at: Size) { change(it => it.place(id, at)) }

pub fn hold(id: Int, at: Size) { change(it => it.hold(id, at)) }

pub fn check() { change(it => it.check()) }

pub fn rebuild(school: Str) {
  seed = new_seed()
  change(it => it.rebuild(school, seed))
}

pub fn rebuild_rival(school: Str) {
  seed = new_seed()
  change(it => it.rebuild_rival(school, seed))
}

// By her own calendar, or by UTC's if the browser doesn't know her zone.
fn this_year() -> Year {
  now = Clock.now()
  locale.local_date(now)?.year else time.date(now).year
}

pub fn appraise() {
  (year, seed) = (this_year(), new_seed())
  change(it => it.appraise(year, seed))
}

pub fn appraise_both(school: Str) {
  (year, seed) = (this_year(), new_seed())
  change(it => it.appraise_both(school, year, seed))
}

pub fn relearn(school: Str) {
  (year, seed) = (this_year(), new_seed())
  change(it => it.relearn(school, year, seed))
}

pub fn reply(id: Int, reply: Reply) { change(it => it.reply(id, reply)) }

pub fn check_sheet() { change(it => it.check_sheet()) }

pub fn set_margin(next: Margin) {
  (year, seed) = (this_year(), new_seed())
  change(it => it.set_margin(next, year, seed))
}

// The sample goes back to where its trainee left it, and the other decks to having no answers.
// Each keeps its margin.
pub fn start_over() {
  if @shelf == :sample {
    var fresh = trainees_orrevane
    fresh.set_margin(@margin, this_year(), new_seed())
    @sample_deck.set(fresh)
  } else {
    change(it => it.start_over())
  }
}

// Only her own cards can be changed, so these don't depend on which deck is open.
pub fn add(entry: Entry) { @own_deck.change(it => it.add(entry)) }

pub fn add_all(items: List<Item>) -> List<Problem?> { @own_deck.change(it => it.add_all(items)) }

// `was` is the card as it was when she began to edit it.
pub fn revise(was: Card, typed: Entry) {
  @own_deck.change(it => {
    now = it.cards.first_where(card => card.id == was.id) else was
    it.revise(was.id, typed.merged(Entry.of(was), Entry.of(now)))
  })
}

pub fn remove(card: Card) -> Removed {
  removed = Removed(card, @own_deck.value.cards)
  @own_deck.change(it => it.remove(card.id))
  removed
}

pub fn restore(removed: Removed) { @own_deck.change(it => it.restore(removed)) }
