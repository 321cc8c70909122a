// The fields of a card, for adding one or revising one.
import text_search
import widgets/combobox
import ../library
import ../rules/card { Card }
import ../rules/dates
import ../rules/entry { Entry, Problem, tidy }

// With no `card` it adds one, and keeps the school filled in for the next.
pub view CardForm(card: Card? = none, on.save, children: view()) {
  var typed = card.map(it => Entry.of(it)) else Entry {}
  var problem: Problem? = none
  live schools =
    library.school_names.filter(name => text_search.contains(name, tidy(@typed.school)))

  fn save() {
    sent = copy @typed
    (if card is some(it) { library.revise(it, sent) } else { library.add(sent) }) catch refusal {
      @problem = refusal
      return
    }

    (@typed, @problem) = (Entry { school: sent.school }, none)
    on.save()
  }

  <form on.submit={save()} on.input={@problem = none}>
    <label>
      "Event or period"
      <input
        id={if card is none { "new-title" }}
        autocomplete="off"
        placeholder="Olympia"
        value={edit @typed.title}
      />
    </label>
    <label>
      "When"
      <input
        autocomplete="off"
        aria-label="When"
        placeholder="1863, or 1860–65"
        value={edit @typed.dates}
      />
      <small class="reading">{reading(@typed.dates, card)}</small>
    </label>
    <label>
      "School (optional)"
      <combobox.Combobox
        text={@typed.school}
        options={@schools}
        no_options=""
        placeholder="Realism"
        on.input={@typed.school = value}
        on.pick={@typed.school = value}
      >
        view row(name) { {name} }
      </combobox.Combobox>
    </label>
    <label>
      "Note (optional)"
      <input autocomplete="off" placeholder="Shown only with the date" value={edit @typed.note}/>
    </label>
    <div class="buttons">children()</div>
    if @problem is some(refusal) { <p class="alert danger" role="alert">{refusal.message}</p> }
  </form>
}

// Says how the dates were understood, before she commits to them.
fn reading(typed: Str, card: Card?) -> Text {
  span = dates.read(typed) catch _ { return "A year, range, decade or century" }
  loses_answers = card is some(it) and it.span != span and not it.is_new()
  "Read as {dates.write(span)}{if loses_answers { ". This clears its answers." } else { "" }}"
}
