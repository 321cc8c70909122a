// What the page has found out about a school, in words.
import icons { Icon }
import ../library
import ../rules/card { Direction, WrongYear }
import ../rules/misdating { Misdating }
import ../rules/school_rounds
import ../rules/second_reading
import ../rules/shifts { School }
import ../rules/strays

// `on.start` is told once one of the notices' buttons has started a round.
pub view Notices(on.start) {
  live misdated = misdating.misdated_schools(library.deck.cards, library.margin)

  <Shifts on.start={on.start()}/>
  for direction in Direction.all {
    for at, schools in misdating.notices(@misdated, direction) key at {
      <Misdated schools={schools} direction={direction} on.start={on.start()}/>
    }
  }
}

// A notice for each school that has shifted, with a button to rebuild each of its readings.
view Shifts(on.start) {
  fn rebuild(school: Str) {
    library.rebuild(school)
    on.start()
  }

  fn rebuild_rival(school: Str) {
    library.rebuild_rival(school)
    on.start()
  }

  fn appraise_both(school: Str) {
    library.appraise_both(school)
    on.start()
  }

  for school in shifts.shifted_schools(library.deck.cards) {
    shift = school.shift else continue
    second = second_reading.rival_of(school, library.deck.cards)
    pointed_to = if second is some(rival) {
      misdating.pointed_to(library.deck.cards, school.name, shift.direction, rival, library.margin)
    } else {
      none
    }

    favors_rival = pointed_to is some(name) and name != school.name
    <section class="shift" data-tone={shift.direction}>
      <Icon
        name={
          if shift.direction == :early {
            icons.arrow_left_to_line
          } else {
            icons.arrow_right_to_line
          }
        }
      />
      <div>
        <h2>"{school.name}: a whole school remembered too {shift.direction.name}"</h2>
        <p>
          "{shift.misses} of the {school.tried()} cards you've tried went that way, "
          "typically by {shift.years.with_noun("year", "years")} or more."
        </p>
        if second is some(rival) {
          <small>
            "Those misses were mostly against {rival}, so it may instead be that school that you "
            "have too {shift.direction.opposite().name}."
          </small>
          <div class="years">
            if school.cards.any(card => card.estimate is not none) or pointed_to is not none {
              <strong>"Your years point to {pointed_to else "neither school"}."</strong>
            }
            <button class="second small" on.click={appraise_both(school.name)}>
              <Icon name={icons.stamp}/>"Appraise both schools"
            </button>
          </div>
        }
      </div>
      if school_rounds.can_rebuild(library.deck.cards, school.name, library.margin) {
        <button class.second={favors_rival} on.click={rebuild(school.name)}>
          <Icon name={icons.hammer}/>"Rebuild {school.name}"
        </button>
      } else {
        <small>"Earn an anchor, and you can rebuild it around that."</small>
      }
      if second is some(rival)
          and school_rounds.can_rebuild_rival(library.deck.cards, rival, library.margin) {
        <button class.second={not favors_rival} on.click={rebuild_rival(school.name)}>
          <Icon name={icons.hammer}/>"Rebuild {rival}"
        </button>
      }
    </section>
  }
}

// One notice, for a school or for several that are misdated the same way.
view Misdated(schools: [Misdating], direction: Direction, on.start) {
  fn relearn(school: Str) {
    library.relearn(school)
    on.start()
  }

  <section class="misdated" data-tone={direction}>
    <Icon name={icons.calendar_x}/>
    <div>
      if schools is [only] {
        <h2>"{only.school}: misdated too {direction.name}"</h2>
      } else {
        <h2>"{schools.size.with_commas()} schools misdated too {direction.name}"</h2>
      }
      <ul>
        for it in schools {
          <li>
            <p>
              if schools.size > 1 { <strong>"{it.school}: "</strong> }
              "{it.wrong} of the {it.appraised} cards you've appraised were too {direction.name}, "
              "typically by {it.years.with_noun("year", "years")}."
            </p>
            <button on.click={relearn(it.school)}>
              <Icon name={icons.book_open}/>"Relearn {it.school}"
            </button>
          </li>
        }
      </ul>
    </div>
  </section>
}

// Says whether a missed card of this school has strayed alone.
pub fn describe_cause(school: School, direction: Direction) -> Text {
  match strays.cause_of(school, direction) {
    :with_school => "It has slid with the rest of {school.name}."
    :stray if school.name.is_empty() or school.cards.size == 1 => "A stray, with no schoolmates."
    :stray if school.shift is not none => "A stray: the rest of its school has gone the other way."
    :stray => "A stray: you have {school.right()} of its schoolmates in place."
    :unclear => "It's too soon to tell whether its school has moved too."
  }
}

pub fn describe_year(wrong: WrongYear) -> Text {
  "{Int(wrong.distance).with_noun("year", "years")} too {wrong.direction.name}"
}

// Only a false claim that she accepted can be wrong within the margin.
pub view WhyWrong(wrong: WrongYear) {
  if wrong.distance <= library.margin.years {
    <p class="why-wrong">
      "The margin is for years that you type, and not for a claim that you accept."
    </p>
  }
}
