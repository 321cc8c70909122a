// A thread from each card in the row to its true date. Mistakes show as threads that cross.
import ../parts/axis { Axis }
import ../rules/marking { Mark }
import ../rules/scale

pub view Threads(marks: [Mark]) {
  live years = scale.covering(marks.map(mark => mark.piece.card.span))

  <div class="threads" aria-hidden="true">
    <svg viewBox="0 0 100 100" preserveAspectRatio="none">
      for i, mark in marks key mark.piece.card.id {
        from = (100.0 * (F64(i) + 0.5) / F64(marks.size)).to_fixed(1)
        to = @years.percent(mark.piece.card.span.middle()).to_fixed(1)
        <path d="M{from} 0C{from} 55 {to} 45 {to} 100" data-tone={tone(mark)}/>
      }
    </svg>
    <div class="bars">
      for mark in marks key mark.piece.card.id {
        span = mark.piece.card.span
        <i
          data-tone={tone(mark)}
          style.left="{@years.percent(span.from)}%"
          style.width="{@years.width(span)}%"
        ></i>
      }
    </div>
    <Axis scale={@years}/>
  </div>
}

pub type Tone = anchor | right | early | late | doubted

pub fn tone(mark: Mark) -> Tone {
  match mark.answer else return :anchor {
    :right => :right
    :missed(miss) => if miss.direction == :early { :early } else { :late }
    :doubted => :doubted
  }
}
