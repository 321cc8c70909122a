// A card, what she has answered on it, and whether that makes it an anchor.
import json { Json }
import ./span { Span, Year }

// A card is only an anchor while this many of its latest answers are all right.
pub const answers_to_anchor = 2

pub const answers_kept = 6

// How far from a card's dates a year that she types may be, and still be right.
pub table Margin | years: Int {
  five           | 5
  ten            | 10
  twenty         | 20
  fifty          | 50
}

pub Margin is Json

pub type Direction = early | late
pub Direction is Json

pub fn Direction.opposite(self) -> Direction {
  claim result != self

  if self == :early { :late } else { :early }
}

// Whether `to` lies wholly on this side of `from`.
pub fn Direction.leads(self, from: Span, to: Span) -> Bool {
  if self == :early { to.is_before(from) } else { from.is_before(to) }
}

// The card was put on the wrong side of the one whose id is `passed`, and so at least this many
// years from where it belongs.
pub data Miss {
  direction: Direction,
  years: u32,
  passed: Int,
  also_passed: List<Int> = [],  // Older decks were saved without these.
}

pub Miss is Json

// The ids of all the cards that it went past, by the dates that they had then.
pub fn Miss.went_past(self) -> List<Int> { [@passed] + @also_passed }

pub type Answer =
  | right
  | missed(Miss)
  // The card was an anchor in a row that was quickest to fix by moving the anchor itself.
  | doubted

pub Answer is Json

// The year that she gave a card, and in which appraisal. Later appraisals have higher numbers.
pub data Estimate {
  year: Year,
  appraisal: Int,
  was_accepted: Bool = false,  // Older decks didn't say, so their years count as typed.
}

pub Estimate is Json

// A wrong year, and how far it is from the card's dates.
pub data WrongYear { year: Year, direction: Direction, distance: u32 }

// A claim that she accepts gets no margin, or a wider one would make a false claim right.
pub spec fn is_right(year: Int, span: Span, margin: Margin, was_accepted: Bool) -> Bool {
  if was_accepted {
    span.from <= year <= span.to
  } else {
    span.from - margin.years <= year <= span.to + margin.years
  }
}

// How this year is wrong for a card that has these dates, if it is.
pub fn judge(year: Year, span: Span, margin: Margin, was_accepted: Bool = false) -> WrongYear? {
  claim (result is none) == is_right(year, span, margin, was_accepted)
  claim if result is some(wrong) {
    wrong.year == year
      and wrong.distance > 0
      and year
        == if wrong.direction == :early {
          span.from - wrong.distance
        } else {
          span.to + wrong.distance
        }
  }

  distance = span.distance_to(Span { from: year, to: year })
  if distance == 0 or (distance <= margin.years and not was_accepted) { return none }
  WrongYear {
    year,
    direction: if year < span.from { :early } else { :late },
    distance: u32(distance),
  }
}

pub data Card {
  key id: Int,
  title: Text,
  span: Span,
  school: Text = "",  // This is empty for a card that belongs to no group.
  note: Text = "",
  answers: List<Answer> = [],  // The oldest is first.
  last_round: Int = 0,
  estimate: Estimate? = none,  // Only the latest is kept.
}

pub Card is Json

pub fn Card.is_anchor(self, margin: Margin) -> Bool {
  claim result
    == (@is_settled()
      and if @estimate is some(latest) {
        is_right(latest.year, @span, margin, latest.was_accepted)
      })

  @is_settled() and @wrong_year(margin) is none
}

// How her latest year for it was wrong, if it was.
pub fn Card.wrong_year(self, margin: Margin) -> WrongYear? {
  latest = try @estimate
  judge(latest.year, @span, margin, was_accepted: latest.was_accepted)
}

pub proof fn a_wider_margin_costs_her_nothing(card: Card, narrow: Margin, wide: Margin) {
  claim if narrow.years <= wide.years and card.is_anchor(narrow) { card.is_anchor(wide) }

  // A year that's still wrong is wrong by just as much.
  claim if narrow.years <= wide.years and card.wrong_year(wide) is some(wrong) {
    card.wrong_year(narrow) == wrong
  }
}

// The number of its latest appraisal, which is 0 if it has had none.
pub fn Card.last_appraised(self) -> Int { @estimate?.appraisal else 0 }

// Whether nothing but its year keeps it from being an anchor.
pub fn Card.is_barred(self, margin: Margin) -> Bool { @is_settled() and not @is_anchor(margin) }

// Whether its rows would make it an anchor, whatever its year.
pub fn Card.is_settled(self) -> Bool {
  claim result
    == (@answers.size >= 2 and every answer in @answers[@answers.size - 2..] { answer == :right })

  @answers.size >= answers_to_anchor
    and @answers.last_items(answers_to_anchor).all(answer => answer == :right)
}

// The new spelling for each school that's to have one.
pub type Spellings = Map<Text, Text>

pub fn Card.respelled(self, spellings: Spellings) -> Card {
  Card { ..self, school: spellings.get(@school) else @school }
}

pub fn Card.is_new(self) -> Bool { @answers.is_empty() }

pub fn Card.was_right(self) -> Bool { @answers.last() == some(Answer.right) }

// The claims about shifts and strays read a card through these functions, as the code does.
pub proof fn only_the_latest_answer_counts(card: Card, answer: Answer) {
  claim Card { ..card, answers: [] }.is_new()
  claim if card.answers.last() == some(answer) {
    not card.is_new()
      and card.was_right() == (answer == :right)
      and card.miss() == (if answer is :missed(miss) { some(miss) } else { none })
  }
}

// How the latest answer went wrong, if it did.
pub fn Card.miss(self) -> Miss? {
  :missed(miss) = try @answers.last() else return none
  miss
}

// The ids of the cards that the latest answer went past, if it was a miss.
pub fn Card.went_past(self) -> List<Int> { @miss()?.went_past() else [] }

// How many of the answers that are kept have been right since the last that wasn't.
pub fn Card.streak(self) -> Int {
  claim 0 <= result <= min(@answers.size, answers_kept)
  claim every i in @answers.size - result..@answers.size { @answers[i] == :right }
  claim result == min(@answers.size, answers_kept) or @answers[@answers.size - result - 1] != :right

  run = @answers.size - 1 - (@answers.find_last_where(answer => answer != :right) else -1)
  min(run, answers_kept)
}

pub fn Card.record(edit self, answer: Answer, round: Int) {
  claim @answers.last() == some(answer)

  // Only the oldest answer is ever forgotten, and not until there are six.
  claim @answers == (old @answers + [answer])[Int(old @answers.size >= 6)..]
  claim @is_settled() == (answer == :right and old @was_right())
  claim self == Card { ..old self, answers: @answers, last_round: round }

  @answers.push(answer)
  if @answers.size > answers_kept { _ = @answers.remove(0) }
  @last_round = round
}

pub table Standing | label: Str {
  anchor           | "Anchor"
  barred           | "Barred only by its year"
  learning         | "Right once"
  early            | "Too early"
  late             | "Too late"
  doubted          | "In doubt"
  new              | "Not yet tried"
}

pub fn Card.standing(self, margin: Margin) -> Standing {
  claim (result == :anchor) == @is_anchor(margin)
  claim (result == :barred) == (@is_settled() and @wrong_year(margin) is not none)

  match @answers.last() else return :new {
    :right if @is_barred(margin) => :barred
    :right => if @is_anchor(margin) { :anchor } else { :learning }
    :missed(miss) => if miss.direction == :early { :early } else { :late }
    :doubted => :doubted
  }
}

pub spec fn have_distinct_ids(cards: [Card]) -> Bool { cards.all_distinct(card => card.id) }

pub spec fn differ_only_in_years(before: [Card], after: [Card]) -> Bool {
  after.size == before.size
    and every i, card in before { after[i] == Card { ..card, estimate: after[i].estimate } }
}

// Cards that are sorted by their middles are in order, whatever overlaps they have.
pub fn by_date(cards: [Card]) -> List<Card> {
  claim is_permutation(result, cards)
  claim every j in 0..result.size {
    every i in 0..j { result[i].span.from <= result[j].span.to }
  }

  cards.sorted_by(card => card.span.middle())
}
