// The decks, which are saved in the browser, and everything that she can do to the one that's open.
import json { Json }
import storage
import ./rules/deck { Deck }
import ./rules/invented
import ./rules/trainee

pub table Shelf | label: Str {
  invented      | "Orrevane, invented"
  sample        | "A sample trainee"
}

Shelf is Json

const untouched_orrevane = invented.orrevane()
const trainees_orrevane = trainee.sample()

// Each deck has a slot to itself, so that damage to one can't take the others with it.
live chosen = storage.slot("anchors.shelf", Shelf.invented)
live invented_deck = storage.slot("anchors.invented", untouched_orrevane)
live sample_deck = storage.slot("anchors.sample", trainees_orrevane)

pub live shelf = @chosen.value

pub live deck = match @shelf {
  :invented => @invented_deck.value
  :sample => @sample_deck.value
}

// The schools in the order that they were entered, which decides each one's color and pictures.
pub live school_names =
  Set.of(@deck.cards.map(card => card.school)).keys().filter(name => name != "")

fn change(make_change: pure fn(edit Deck)) {
  match @shelf {
    :invented => @invented_deck.change(make_change)
    :sample => @sample_deck.change(make_change)
  }
}

pub fn open(next: Shelf) { @chosen.set(next) }

fn new_seed() -> Int { Random.below(1_000_000_000) }

pub fn deal() {
  seed = new_seed()
  change(it => it.deal(seed))
}

pub fn hide_dates() { change(it => it.hide_dates()) }

pub fn place(id: Int, at: Size) { change(it => it.place(id, at)) }

pub fn hold(id: Int, at: Size) { change(it => it.hold(id, at)) }

pub fn check() { change(it => it.check()) }

pub fn rebuild(school: Str) {
  seed = new_seed()
  change(it => it.rebuild(school, seed))
}
