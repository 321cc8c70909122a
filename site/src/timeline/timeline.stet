// The whole deck at a glance: what she knows, what has shifted, and how the gaps have closed.
import widgets/toasts
import ../library
import ../parts/appraise_button { AppraiseButton }
import ../parts/findings { Notices, WhyWrong }
import ../rules/card { Card, Margin }
import ../rules/dates
import ../rules/deck { Outcome }
import ../rules/misdating
import ../rules/shifts
import ../rules/strays
import ../screens
import ./lanes { Lanes }

pub view Timeline() {
  live cards = library.deck.cards

  <header class="heading">
    <hgroup>
      <h1>"The timeline as you know it"</h1>
      <p>
        "{@cards.count(card => card.is_anchor(library.margin))} of {@cards.size.with_noun("card", "cards")} "
        "anchored, after {library.deck.rounds.with_noun("row", "rows")}."
        if library.shelf == :sample {
          " This trainee is made up, and you can carry on in her place."
        }
      </p>
    </hgroup>
    <AppraiseButton on.start={screens.go(:drill)}/>
  </header>
  <MarginChoice/>
  <Notices on.start={screens.go(:drill)}/>
  <Lanes/>
  <div class="below">
    <section>
      <h2>"Cards out of place"</h2>
      <Misses cards={strays.missed_as(@cards, :stray) + strays.missed_as(@cards, :unclear)}/>
    </section>
    <section>
      <h2>"Years between neighbors"</h2>
      <Gaps outcomes={library.deck.outcomes}/>
    </section>
  </div>
  if @cards.any(card => card.estimate is not none) {
    <section>
      <h2>"Wrong years"</h2>
      <WrongYears cards={misdating.wrongly_dated(@cards, library.margin)}/>
    </section>
  }
}

view MarginChoice() {
  fn choose(margin: Margin) {
    before = copy library.deck.stage
    library.set_margin(margin)
    if library.deck.stage == before { return }

    toasts.show(
      if library.deck.stage == :idle {
        "Your unfinished row has ended, since this margin bars a card that was pinned in it."
      } else {
        "Your unfinished sheet has new claims where this margin needs them. What you typed is kept."
      }
    )
  }

  <div class="margin">
    <strong id="margin-name">"Margin"</strong>
    <div class="segmented" role="group" aria-labelledby="margin-name" aria-describedby="margin-use">
      for margin in Margin.all {
        <button aria-pressed={margin == library.margin} on.click={choose(margin)}>
          "{margin.years} years"
        </button>
      }
    </div>
    <small id="margin-use" class="muted">
      "A year that you type is right if it's this near. That goes for those you've already typed, too."
    </small>
  </div>
}

view Misses(cards: [Card]) {
  live schools = Map.of(shifts.schools(library.deck.cards), school => (school.name, school))

  if cards.is_empty() { <p class="muted">"No card is out of place by itself."</p> }
  <ul class="misses">
    for card in cards {
      miss = card.miss() else continue
      school = @schools.get(card.school) else continue
      <li data-tone={miss.direction}>
        <p>
          <strong>{card.title}</strong>
          " was at least {Int(miss.years).with_noun("year", "years")} too {miss.direction.name}."
        </p>
        <small>{findings.describe_cause(school, miss.direction)}</small>
      </li>
    }
  </ul>
}

view WrongYears(cards: [Card]) {
  if cards.is_empty() { <p class="muted">"Your latest years are all right."</p> }
  <ul class="wrong">
    for card in cards {
      wrong = card.wrong_year(library.margin) else continue
      <li data-tone={wrong.direction}>
        <p>
          <strong>{card.title}</strong>
          " ({dates.write(card.span)}): your year was {dates.write_year(wrong.year)}, "
          "{findings.describe_year(wrong)}."
        </p>
        <WhyWrong wrong={wrong}/>
        if card.is_barred(library.margin) {
          <small>"{card.standing(library.margin).label}."</small>
        }
      </li>
    }
  </ul>
}

view Gaps(outcomes: [Outcome]) {
  if outcomes.last() is some(latest) {
    widest = max(1, outcomes.map(outcome => outcome.gap).max() else 0)
    <p class="muted summary">
      "The typical gap was {latest.gap.with_noun("year", "years")} in your latest row, and {widest} at its widest. "
      "Green bars were clean rows."
    </p>
    <div class="gaps">
      for outcome in outcomes key outcome.round {
        label = "Row {outcome.round}: {outcome.gap.with_noun("year", "years")}, {outcome.mistakes.with_noun("mistake", "mistakes")}"
        <i
          role="img"
          tabindex="0"
          aria-label={label}
          data-tip={label}
          class.clean={outcome.mistakes == 0}
          style.height="{100 * outcome.gap / widest}%"
        ></i>
      }
    </div>
  } else {
    <p class="muted">"Once you play among anchors, you'll see the gaps close here."</p>
  }
}
