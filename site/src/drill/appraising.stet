// The sheet, while she answers it. Nothing in this markup tells a true claim from a false one.
import icons { Icon }
import ../library
import ../parts/face { Face }
import ../rules/dates
import ../rules/sheet { Line, Sheet }

pub view Appraising(sheet: Sheet) {
  live open = sheet.lines.filter(line => line.year() is none)

  <header class="heading">
    <hgroup>
      <h1>"Would you accept these dates?"</h1>
      <p>
        "Accept each claim, or type the year that you'd expect. Within {library.margin.years} years is right. "
        <span class="wide-only">
          "Enter moves on, and accepts the claim if you've typed nothing."
        </span>
      </p>
    </hgroup>
  </header>

  // The key gives a new sheet new fields, so that the focus starts at the top.
  <ol class="wall sheet" key={sheet.lines.map(line => (line.card.id, line.claimed))}>
    for at, line in sheet.lines key at {
      <Claim line={line} is_first={at == 0} on.done={move_on(at)}/>
    }
  </ol>
  <div class="prompt">
    <button
      id="check-sheet"
      class="primary"
      disabled={not @open.is_empty()}
      on.click={library.check_sheet()}
    >
      <Icon name={icons.eye}/>"Check the sheet"
    </button>
    <small>
      if @open.is_empty() {
        "You can still change any year."
      } else {
        "{@open.size.with_noun("card has", "cards have")} no year yet."
      }
    </small>
  </div>
}

// Takes the focus to the next card that has no year, which is this one if it's been refused.
fn move_on(from: Size) {
  :appraising(sheet) = library.deck.stage else return
  onward = sheet.lines[from..] + sheet.lines[..from]
  match onward.first_where(line => line.year() is none) {
    some(line) => Window.focus("year-{line.card.id}")
    none => Window.focus("check-sheet")
  }
}

view Claim(line: Line, is_first: Bool, on.done) {
  live typed = if line.reply is :typed(text) { text } else { "" }
  live is_refused = not @typed.is_blank() and line.year() is none

  fn enter(key: KeyEvent) {
    // A key that's held down would accept the whole sheet.
    if key.repeat { return }
    if @typed.is_blank() { library.reply(line.card.id, :accepted) }
    on.done()
  }

  <li>
    <Face card={line.card} is_wide/>
    <p class="claim" id="about-{line.card.id}">
      <small>"Claimed"</small> <b>{dates.write_year(line.claimed)}</b>
    </p>
    <button
      aria-label="Accept {dates.write_year(line.claimed)} for {line.card.title}"
      aria-pressed={line.reply == :accepted}
      on.click={library.reply(line.card.id, :accepted)}
    >
      if line.reply == :accepted { <Icon name={icons.check}/> "Accepted" } else { "Accept" }
    </button>
    <input
      id="year-{line.card.id}"
      aria-label="Your year for {line.card.title}"
      aria-describedby="about-{line.card.id}"
      aria-invalid={@is_refused}
      placeholder="Your year"
      autocomplete="off"
      enterkeyhint="next"
      autofocus={is_first}
      value={@typed}
      on.input={library.reply(line.card.id, :typed(value))}
      on.keydown.enter.prevent={enter(event)}
    />
    if @is_refused {
      <small class="refusal" role="alert">"Type a single year, such as 1520 or 447 BC."</small>
    }
  </li>
}
