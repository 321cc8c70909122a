// An appraisal in play: a claimed year for each card, and what she has made of it so far.
import json { Json }
import ./card { Card, Estimate, Margin, Spellings, WrongYear, judge }
import ./dates
import ./span { Year }

pub const max_lines = 6

// What she types is kept as it is, so that a reload loses none of it.
pub type Reply = accepted | typed(Text)
pub Reply is Json

pub data Line { card: Card, claimed: Year, reply: Reply = :typed("") }
pub Line is Json

// Her year for this card, once she has given one.
pub fn Line.year(self) -> Year? {
  match @reply {
    :accepted => @claimed
    :typed(text) => dates.read_year(text)
  }
}

// How her year is wrong, if she has given one that is.
pub fn Line.wrong_year(self, margin: Margin) -> WrongYear? {
  judge(try @year(), @card.span, margin, was_accepted: @reply == :accepted)
}

pub fn Line.is_true(self) -> Bool { @card.span.from <= @claimed <= @card.span.to }

// Whether a wrong year is put to her again, and any other claim is either true or plainly wrong.
pub fn Line.is_fair(self, margin: Margin) -> Bool {
  match @card.wrong_year(margin) {
    some(wrong) => @claimed == wrong.year
    none => @is_true() or judge(@claimed, @card.span, margin) is not none
  }
}

pub type Sheet { pub readonly lines: List<Line> }
  claim @lines.size <= max_lines

pub Sheet is Json

pub fn Sheet.new(lines: List<Line>) -> Sheet {
  proved require lines.size <= max_lines
  claim result.lines == lines

  Sheet { lines }
}

pub fn Sheet.cards(self) -> List<Card> { @lines.map(line => line.card) }

pub fn Sheet.respelled(self, spellings: Spellings) -> Sheet {
  claim every margin: Margin { result.is_fair(margin) == @is_fair(margin) }

  Sheet { lines: @lines.map(line => Line { ..line, card: line.card.respelled(spellings) }) }
}

pub fn Sheet.is_finished(self) -> Bool { @lines.all(line => line.year() is not none) }

pub fn Sheet.is_fair(self, margin: Margin) -> Bool { @lines.all(line => line.is_fair(margin)) }

pub fn Sheet.estimate_for(self, card: Card, appraisal: Int) -> Estimate? {
  line = try @lines.first_where(it => it.card == card)
  Estimate { year: try line.year(), appraisal, was_accepted: line.reply == :accepted }
}

pub fn Sheet.answer(edit self, id: Int, reply: Reply) {
  claim @cards() == old @cards()
  claim @lines
    == (old @lines).map(line => if line.card.id == id { Line { ..line, reply } } else { line })

  @lines = @lines.map(line => if line.card.id == id { Line { ..line, reply } } else { line })
}

// At any margin, accepting a false claim is never right, and accepting a true one always is.
pub proof fn only_true_claims_can_be_accepted(line: Line, margin: Margin) {
  claim if line.reply == :accepted {
    line.year() is not none and (line.wrong_year(margin) is none) == line.is_true()
  }
}

pub proof fn a_typed_year_is_right_within_the_margin(line: Line, margin: Margin) {
  claim if line.reply is :typed(text) and dates.read_year(text) is some(year) {
    (line.wrong_year(margin) is none)
      == (line.card.span.from - margin.years <= year <= line.card.span.to + margin.years)
  }
}
