// Every card at its true date, in a lane for its school, and where she has had those she got wrong.
import ../library
import ../parts/axis { Axis }
import ../parts/findings
import ../parts/picture
import ../rules/card { Card, Direction, Standing }
import ../rules/dates
import ../rules/misdating
import ../rules/scale { Scale }
import ../rules/shifts { School }
import ../rules/span { Span }
import ../rules/strays

pub view Lanes() {
  live years = scale.covering(library.deck.cards.map(with_wrong_year))
  live schools = shifts.schools(library.deck.cards).sorted_by(school => school.name.is_empty())

  <figure class="wall">
    for school in @schools { <Lane school={school} years={@years}/> }
    <div class="lane"><div></div><Axis scale={@years} most_ticks={7}/></div>
    <figcaption>
      for standing in Standing.all {
        <span><i class="dot" data-tone={standing}></i>{standing.label}</span>
      }
      if library.deck.cards.any(card => card.wrong_year(library.margin) is not none) {
        <span><i class="dot year" data-tone=""></i>"Your wrong year"</span>
      }
    </figcaption>
  </figure>
}

// A card's dates, stretched to take in her year if that's wrong.
fn with_wrong_year(card: Card) -> Span {
  wrong = card.wrong_year(library.margin) else return card.span
  Span { from: min(card.span.from, wrong.year), to: max(card.span.to, wrong.year) }
}

view Lane(school: School, years: Scale) {
  live tiers = scale.tiers(school.cards.map(card => card.span))

  <div
    class="lane"
    class.shifted={school.shift is not none}
    style.--last-tier={@tiers.max() else 0}
  >
    <div class="name">
      <strong>
        if school.name.is_empty() { "No school" } else { {school.name} }
      </strong>
      <small>
        "{school.cards.count(card => card.is_anchor(library.margin))} of {school.cards.size} anchored"
      </small>
    </div>
    <div class="track">
      if not school.name.is_empty() { <Band school={school} years={years}/> }
      for card in school.cards {
        if card.miss() is some(miss) and strays.cause_of(school, miss.direction) != :with_school {
          middle = card.span.middle()
          (from, to) = (middle, moved(middle, miss.direction, miss.years))
          <Stretch
            class="slip"
            data-tone={miss.direction}
            years={years}
            from={min(from, to)}
            to={max(from, to)}
          />
        }
      }
      for i, card in school.cards { <Dot card={card} years={years} tier={@tiers[i]}/> }
    </div>
  </div>
  <WrongYears cards={misdating.wrongly_dated(school.cards, library.margin)} years={years}/>
}

// Below a lane, a line from each wrongly dated card to her year for it.
view WrongYears(cards: [Card], years: Scale) {
  tiers = scale.tiers(cards.map(with_wrong_year))
  last_tier = tiers.max() else return

  <div class="lane">
    <div></div>
    <div class="wrong-years" style.--lines={last_tier + 1}>
      for i, card in cards {
        wrong = card.wrong_year(library.margin) else continue
        middle = card.span.middle()
        label = "Your year for {card.title}, {dates.write_year(wrong.year)}: {findings.describe_year(wrong)}"
        <div style.--tier={tiers[i]} data-tone={wrong.direction}>
          <Stretch
            class="reach"
            years={years}
            from={min(middle, wrong.year)}
            to={max(middle, wrong.year)}
          />
          <i
            class="dot year"
            style.left="{years.percent(wrong.year)}%"
            role="img"
            aria-label={label}
            data-tip={label}
          ></i>
        </div>
      }
    </div>
  </div>
}

// The school's years, and above them an outline of where she remembers it if it has shifted.
view Band(school: School, years: Scale) {
  span = school.span() else return

  <Stretch
    class="band"
    years={years}
    from={span.from}
    to={span.to}
    style.background-color={picture.manner_of(school.name).color}
  />
  if school.shift is some(shift) {
    from = moved(span.from, shift.direction, shift.years)
    to = moved(span.to, shift.direction, shift.years)
    middle = (on_track(years, from) + on_track(years, to)) / 2.0
    <Stretch class="ghost" data-tone={shift.direction} years={years} from={from} to={to}/>
    <span class="remembered" data-tone={shift.direction} style.--middle="{middle}%">
      "as you remember it"
    </span>
  }
}

fn moved(year: Int, direction: Direction, by: Int) -> Int {
  if direction == :early { year - by } else { year + by }
}

view Dot(card: Card, years: Scale, tier: Int) {
  label = "{card.title}, {dates.write(card.span)}: {card.standing(library.margin).label}"

  <Stretch
    class="dot"
    years={years}
    from={card.span.from}
    to={card.span.to}
    style.--tier={tier}
    role="img"
    aria-label={label}
    data-tip={label}
    data-tone={card.standing(library.margin)}
  />
}

// A box that covers these years, as far as they're on the scale.
view Stretch(years: Scale, from: Int, to: Int, ...i) {
  (left, right) = (on_track(years, from), on_track(years, to))
  <i style.left="{left}%" style.width="{right - left}%" ...></i>
}

fn on_track(years: Scale, year: Int) -> F64 { years.percent(year).clamp(0.0, 100.0) }
