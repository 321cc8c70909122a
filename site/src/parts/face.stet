import icons { Icon }
import ../rules/card { Card }
import ../rules/dates
import ./picture { Picture }

// A card's front. Its note may give its date away, so callers only add that beside the date.
pub view Face(
  card: Card,
  is_anchor: Bool = false,
  shows_date: Bool = false,
  is_wide: Bool = false,  // The picture is then beside the words, as it always is on a phone.
  children: view(),
  ...div,
) {
  <div class="face" class.pinned={is_anchor} class.lying={is_wide} ...>
    <div class="picture"><Picture card={card}/></div>
    if is_anchor {
      <span class="pin"><Icon name={icons.anchor}/><span class="sr-only">"Anchor: "</span></span>
    }
    <div class="words">
      <strong class="title">{card.title}</strong>
      if not card.school.is_empty() { <span class="school">{card.school}</span> }
      if shows_date { <span class="date">{dates.write(card.span)}</span> }
      children()
    </div>
  </div>
}
