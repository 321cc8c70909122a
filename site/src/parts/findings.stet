// What the page has found out about a school, in words.
import icons { Icon }
import ../library
import ../rules/card { Direction, WrongYear }
import ../rules/diagnosis { School }
import ../rules/school_rounds

// A notice for each school that has shifted, with a button to rebuild each of its readings.
// `on.rebuild` is told once a rebuild has been dealt.
pub view Shifts(on.rebuild) {
  fn rebuild(school: Str) {
    library.rebuild(school)
    on.rebuild()
  }

  fn rebuild_rival(school: Str) {
    library.rebuild_rival(school)
    on.rebuild()
  }

  for school in diagnosis.shifted_schools(library.deck.cards) {
    shift = school.shift else continue
    second = school.rival(library.deck.cards)
    <section class="shift" data-tone={shift.direction}>
      <Icon
        name={
          if shift.direction == :early {
            icons.arrow_left_to_line
          } else {
            icons.arrow_right_to_line
          }
        }
      />
      <div>
        <h2>"{school.name}: a whole school remembered too {shift.direction.name}"</h2>
        <p>
          "{shift.misses} of the {school.tried()} cards you've tried went that way, "
          "typically by {shift.years.with_noun("year", "years")} or more."
        </p>
        if second is some(rival) {
          <small>
            "Those misses were mostly against {rival}, so it may instead be that school that you "
            "have too {shift.direction.opposite().name}."
          </small>
        }
      </div>
      if school_rounds.can_rebuild(library.deck.cards, school.name) {
        <button on.click={rebuild(school.name)}>
          <Icon name={icons.hammer}/>"Rebuild {school.name}"
        </button>
      } else {
        <small>"Earn an anchor, and you can rebuild it around that."</small>
      }
      if second is some(rival) and school_rounds.can_rebuild_rival(library.deck.cards, rival) {
        <button class="second" on.click={rebuild_rival(school.name)}>
          <Icon name={icons.hammer}/>"Rebuild {rival}"
        </button>
      }
    </section>
  }
}

// Says whether a missed card of this school has strayed alone.
pub fn describe_cause(school: School, direction: Direction) -> Text {
  match school.cause(direction) {
    :with_school => "It has slid with the rest of {school.name}."
    :stray if school.name.is_empty() or school.cards.size == 1 => "A stray, with no schoolmates."
    :stray if school.shift is not none => "A stray: the rest of its school has gone the other way."
    :stray => "A stray: you have {school.right()} of its schoolmates in place."
    :unclear => "It's too soon to tell whether its school has moved too."
  }
}

pub fn describe_year(wrong: WrongYear) -> Text {
  "{Int(wrong.distance).with_noun("year", "years")} too {wrong.direction.name}"
}
