import ./card { Estimate }
import ./examples { event, guessed }

// A school whose cards' years are out by these amounts, with `others` that haven't been appraised.
fn school(name: Str, errors: [Int], others: Size = 0, from: Int = 1500) -> List<Card> {
  List.filled_by(errors.size + others, i => {
    card = event(from + i, school: name)
    if errors.get(i) is some(error) { guessed(card, from + i + error) } else { card }
  })
}

fn found(errors: [Int], others: Size = 0, margin: Margin = :twenty) -> (Direction, Int, Int, Int)? {
  it = try misdating_of(school("Fog", errors, others: others), "Fog", margin)
  (it.direction, it.wrong, it.appraised, it.years)
}

test "a school needs three wrong years, or both if it has two cards" {
  expect found([-70, -60, -80], others: 9) == (:early, 3, 3, 70)
  expect found([90, 30]) == (:late, 2, 2, 30)
  expect found([90, 30], others: 1) is none and found([90, 30, 20]) is none and found([90]) is none
  expect misdated_schools(school("", [90, 90, 90]), :twenty).is_empty()
}

test "they have to be most of those appraised, and three times those wrong the other way" {
  expect found([50, 60, 70, 0, 0]) == (:late, 3, 5, 60) and found([50, 60, 70, 0, 0, 0]) is none
  expect found([50, 60, 70, -900]) == (:late, 3, 4, 60)
  expect found([50, 50, 50, 50, 50, -30, -30]) is none and found([-70, -60, 80]) is none
}

test "false claims that she accepted misdate a school, even within the margin" {
  cards = school("Fog", [30, 35, 45]).map(card => {
    Card { ..card, estimate: card.estimate.map(it => Estimate { ..it, was_accepted: true }) }
  })

  expect misdating_of(cards, "Fog", :fifty)?.years == 35
    and found([30, 35, 45], margin: :fifty) is none
}

// A slow model, written from the ticket.
fn modeled(errors: [Int], others: Size, years: Int) -> (Direction, Int, Int, Int)? {
  for (direction, sign) in [(Direction.early, -1), (:late, 1)] {
    same = errors.map(error => sign * error).filter(error => error > years).sorted()
    opposed = errors.count(error => sign * error < -years)
    is_enough = same.size >= 3 or (same.size == 2 and errors.size + others == 2)
    if is_enough and same.size > errors.size - same.size and same.size >= 3 * opposed {
      return (direction, same.size, errors.size, same[(same.size - 1) / 2])
    }
  }

  none
}

test "every small school is judged as the model judges it" {
  (margin, years) = each((Margin.five, 5), (:ten, 10), (:twenty, 20), (:fifty, 50))
  choices = [-90, -years - 1, years, years + 1, 55]
  for size in 0..=6 {
    for code in 0..5.pow(size) {
      errors = List.filled_by(size, i => choices[code / 5.pow(i) % 5])
      for others in 0..=1 {
        expect (errors, found(errors, others: others, margin: margin))
          == (errors, modeled(errors, others, years))
      }
    }
  }
}

test "three schools that are misdated the same way share a notice, and two don't" {
  cards = school("Wax", [50, 50], from: 1700)
    + school("Fog", [50, 50])
    + school("Ink", [-50, -50], from: 1400)
    + school("Tin", [50, 50], from: 1600)
    + school("Ash", [-50, -50], from: 1800)
  listed = Direction.all.flat_map(direction => notices(misdated_schools(cards, :twenty), direction))
  expect listed.map(notice => notice.map(it => it.school).join(" "))
    == ["Ink", "Ash", "Fog Tin Wax"]
}

test "her years only point to a school that's misdated the way that its reading says" {
  for (fog, tin, expected) in [
    (50, 0, "Fog"), (50, 50, "Fog"), (0, -50, "Tin"), (-50, -50, "Tin"),
    (50, -50, "neither"), (0, 0, "neither"), (-50, 0, "neither"), (0, 50, "neither"),
    (-50, 50, "neither"),
  ] {
    cards = school("Fog", [fog, fog]) + school("Tin", [tin, tin], from: 1600)
    expect (fog, tin, pointed_to(cards, "Fog", :late, "Tin", :twenty) else "neither")
      == (fog, tin, expected)
  }
}
