import ./examples { known, slipped }
import ./shifts { Shift, outsiders, school_named }

test "a second reading goes when its school's card turns out to be on the other side" {
  missed = [1510, 1520, 1530].map(year => {
    slipped(year, "Fog", :late, 70, passed: 1600, also_passed: [1800, 1810])
  })

  for (year, rival) in [(1521, some("Tin")), (1520, none)] {
    cards = outsiders() + missed + [Card { ..known(year, school: "Tin"), id: 1600 }]
    school = school_named(cards, "Fog")
    expect school.shift == Shift { direction: :late, misses: 3, years: 70 }
    expect rival_of(school, cards) == rival
  }
}

test "a shift that was mostly seen against one other school names that school" {
  others = [known(1400, school: "Tin"), known(1410, school: "Tin"), known(1420)]
  for (passed, rival) in [([1400, 1410, 1420], some("Tin")), ([1400, 1420, 1420], none)] {
    cards = passed.map(id => slipped(id + 50, "Fog", :early, 50, passed: id))
    expect rival_of(school_named(others + cards, "Fog"), others + cards) == rival
  }
}

// Each list is one of Fog's misses: the card that it was measured against, and the others it
// passed.
fn rival_after(misses: List<List<Int>>) -> Text? {
  var cards: List<Card> = [
    known(1390, school: "Fog"),
    known(1400, school: "Tin"),
    known(1410, school: "Tin"),
    known(1420, school: "Wax"),
    known(1430),
  ]
  for i, passed in misses {
    cards.push(slipped(1500 + i, "Fog", :early, 50, passed: passed[0], also_passed: passed[1..]))
  }

  school = school_named(cards, "Fog")
  expect school.shift is not none
  rival_of(school, cards)
}

test "the second reading needs more than half of the misses that the notice counts" {
  expect rival_after([[1390, 1430], [1390, 1430], [1400]]) is none
  expect rival_after([[1400], [1410], [1430], [1430]]) is none
  expect rival_after([[1400, 1410], [1430], [1430]]) is none
  expect rival_after([[1400], [1410], [1430], [1390]]) == "Tin"
}

test "the second reading follows every card that was passed, and not just the one that's named" {
  expect rival_after([[1390, 1400], [1390, 1410], [1430]]) == "Tin"
  expect rival_after([[1400, 1420], [1400, 1420], [1420]]) == "Wax"
}

test "of two schools that were passed as often, the one that was measured against is named" {
  expect rival_after([[1400, 1420], [1400, 1420], [1420, 1400]]) == "Tin"
  expect rival_after([[1400, 1420], [1420, 1400], [1420, 1400]]) == "Wax"
}
