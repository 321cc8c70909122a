import icons { Icon }
import ../library
import ../parts/appraise_button { AppraiseButton }
import ../rules/level { top_level }

// How many anchors she has, how far the gaps have closed, and a way to an appraisal.
pub view Progress() {
  live deck = library.deck

  <div class="progress">
    <span class="anchored">
      <Icon name={icons.anchor}/>
      "{@deck.cards.count(card => card.is_anchor(library.margin))} of {@deck.cards.size} anchored"
    </span>
    <span
      class="closeness"
      tabindex="0"
      data-tip="A clean row among anchors closes the gaps by a step. Two mistakes open them."
    >
      // Each mark is nearer to the last, as the neighbors are.
      <span class="marks" aria-hidden="true">
        for step in 1..=top_level {
          <i
            class.reached={step <= @deck.level}
            style.margin-right="{2 * (top_level - step)}px"
          ></i>
        }
      </span>
      "Closeness {@deck.level} of {top_level}"
    </span>
    if @deck.stage is not :appraised(_) { <AppraiseButton class="small"/> }
  </div>
}
