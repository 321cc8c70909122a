// Every card at its true date, in a lane for its school, and where she has had the ones she missed.
import ../library
import ../parts/axis { Axis }
import ../parts/picture
import ../rules/card { Card, Direction, Standing }
import ../rules/dates
import ../rules/diagnosis { School }
import ../rules/scale { Scale }

pub view Lanes() {
  live years = scale.covering(library.deck.cards.map(card => card.span))
  live schools = diagnosis.schools(library.deck.cards).sorted_by(school => school.name.is_empty())

  <figure class="wall">
    for school in @schools { <Lane school={school} years={@years}/> }
    <div class="lane"><div></div><Axis scale={@years} most_ticks={7}/></div>
    <figcaption>
      for standing in Standing.all {
        <span><i class="dot" data-tone={standing}></i>{standing.label}</span>
      }
    </figcaption>
  </figure>
}

view Lane(school: School, years: Scale) {
  live tiers = scale.tiers(school.cards.map(card => card.span))

  <div
    class="lane"
    class.shifted={school.shift is not none}
    style.--last-tier={@tiers.max() else 0}
  >
    <div class="name">
      <strong>
        if school.name.is_empty() { "No school" } else { {school.name} }
      </strong>
      <small>
        "{school.cards.count(card => card.is_anchor())} of {school.cards.size} anchored"
      </small>
    </div>
    <div class="track">
      if not school.name.is_empty() { <Band school={school} years={years}/> }
      for card in school.cards {
        if card.miss() is some(miss) and school.cause(miss.direction) != :with_school {
          middle = card.span.middle()
          (from, to) = (middle, moved(middle, miss.direction, miss.years))
          <Stretch
            class="slip"
            data-tone={miss.direction}
            years={years}
            from={min(from, to)}
            to={max(from, to)}
          />
        }
      }
      for i, card in school.cards { <Dot card={card} years={years} tier={@tiers[i]}/> }
    </div>
  </div>
}

// The school's years, and above them an outline of where she remembers it if it has shifted.
view Band(school: School, years: Scale) {
  span = school.span() else return

  <Stretch
    class="band"
    years={years}
    from={span.from}
    to={span.to}
    style.background-color={picture.manner_of(school.name).color}
  />
  if school.shift is some(shift) {
    <Stretch
      class="ghost"
      data-tone={shift.direction}
      years={years}
      from={moved(span.from, shift.direction, shift.years)}
      to={moved(span.to, shift.direction, shift.years)}
    />
  }
}

fn moved(year: Int, direction: Direction, by: Int) -> Int {
  if direction == :early { year - by } else { year + by }
}

view Dot(card: Card, years: Scale, tier: Int) {
  label = "{card.title}, {dates.write(card.span)}: {card.standing().label}"

  <Stretch
    class="dot"
    years={years}
    from={card.span.from}
    to={card.span.to}
    style.--tier={tier}
    role="img"
    aria-label={label}
    data-tip={label}
    data-tone={card.standing()}
  />
}

// A box that covers these years, as far as they're on the scale.
view Stretch(years: Scale, from: Int, to: Int, ...i) {
  (left, right) = (years.percent(from).clamp(0.0, 100.0), years.percent(to).clamp(0.0, 100.0))
  <i style.left="{left}%" style.width="{right - left}%" ...></i>
}
