// A row that has been checked, with its dates face up.
import icons { Icon }
import ../library
import ../parts/face { Face }
import ../parts/findings { Notices }
import ../rules/marking { Mark }
import ../rules/round { Purpose, Round }
import ./remarks { Remarks }
import ./threads { Threads, tone }

pub view Marked(round: Round) {
  var shows_mended = false
  live marks = marking.mark_row(round.row)
  live mistakes = marking.mistakes(round.row)
  live shown = if @shows_mended { marking.mended(@marks) } else { @marks }

  <header class="heading">
    <hgroup>
      <h1>
        if @mistakes == 0 { "A clean row" } else { {@mistakes.with_noun("mistake", "mistakes")} }
      </h1>
      <p>{summary(round.purpose, @mistakes)}</p>
    </hgroup>
    <div class="row">
      if @mistakes > 0 {
        <div class="segmented" role="group" aria-label="Row to show">
          <button aria-pressed={not @shows_mended} on.click={@shows_mended = false}>
            "Your row"
          </button>
          <button aria-pressed={@shows_mended} on.click={@shows_mended = true}>"Put right"</button>
        </div>
      }
      <button class="primary" autofocus on.click={library.deal()}>
        "Next row" <Icon name={icons.arrow_right}/>
      </button>
    </div>
  </header>
  <div class="wall">
    <div class="marked" style.max-width="{176 * max(@marks.size, 4)}px">
      <ol class="hang">
        for mark in @shown key mark.piece.card.id {
          <MarkedCard mark={mark} has_moved={@shows_mended}/>
        }
      </ol>
      <Threads marks={@shown}/>
    </div>
  </div>
  <Notices/>
  <Remarks marks={@marks}/>
}

fn summary(purpose: Purpose, mistakes: Int) -> Text {
  if mistakes > 0 {
    return "Moving {mistakes.with_noun("card", "cards")} would fix the row, and moving fewer wouldn't."
  }

  match purpose {
    :drill => "No card needs to move."
    :probe(school) =>
      "These cards of {school} are in place, so there's no sign yet that they've slipped too."
    :rebuild(school) =>
      "You've hung {school} on its anchors. Its cards will come up again, to see that it holds."
  }
}

view MarkedCard(mark: Mark, has_moved: Bool) {
  <li data-tone={tone(mark)} class.moves={mark.must_move}>
    if mark.must_move {
      <span class="flag">
        if has_moved { "Moved" } else { "Must move" }
      </span>
    }
    <Face card={mark.piece.card} is_anchor={tone(mark) == :anchor} shows_date class="marked-face">
      <span class="verdict" data-tone={tone(mark)}>
        match tone(mark) {
          :anchor => {}
          :right => { <Icon name={icons.check}/> "Right" }
          :early => "Too early"
          :late => "Too late"
          :doubted => "In doubt"
        }
      </span>
    </Face>
  </li>
}
