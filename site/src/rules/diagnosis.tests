import ./examples { event, ids, known, slipped }

fn outsiders() -> List<Card> { [known(1400), known(1410), known(1800), known(1810)] }

// Each letter is a card: e for too early, l for too late, r for right and n for new. E and L are
// misses that only went past a schoolmate.
fn school_of(letters: Str, name: Str = "Fog") -> School {
  var cards = List<Card>()
  for i, letter in letters.bytes {
    year = 1500 + i
    cards.push(match letter {
      'e' => slipped(year, name, :early, u32(10 * (i + 1)), passed: 1400, also_passed: [1410])
      'l' => slipped(year, name, :late, u32(10 * (i + 1)), passed: 1810, also_passed: [1800])
      'E' => slipped(year, name, :early, 1, passed: year - 1)
      'L' => slipped(year, name, :late, 1, passed: year + 1)
      'r' => known(year, school: name)
      else => event(year, school: name)
    })
  }

  school_named(outsiders() + cards, name)
}

test "most of a school going one way is a shift, by the median of its misses" {
  expect school_of("eeerrn").shift == Shift { direction: :early, misses: 3, years: 20 }
  expect school_of("rllll").shift == Shift { direction: :late, misses: 4, years: 30 }
  expect school_of("eeel").shift?.direction == Direction.early
  expect school_of("ee").shift?.direction == Direction.early
}

test "too few cards, half a school and misses both ways aren't shifts" {
  for letters in ["", "e", "er", "een", "eennnn", "eeerrr", "eeell"] {
    expect (letters, school_of(letters).shift) == (letters, none)
  }
}

test "a miss inside the school doesn't count toward a shift or against one, but has been tried" {
  expect school_of("eeE").shift is none
  expect school_of("eeeEE").shift == Shift { direction: :early, misses: 3, years: 20 }
  expect school_of("LLeee").shift == Shift { direction: :early, misses: 3, years: 40 }
  expect school_of("eeeEEE").shift is none
}

test "a miss counts if it was measured against a schoolmate, and also went past other cards" {
  missed = [1510, 1520, 1530].map(year => {
    slipped(year, "Fog", :early, 120, passed: 1390, also_passed: [1400, 1410])
  })

  school = school_named(outsiders() + missed + [known(1390, school: "Fog")], "Fog")
  expect school.shift == Shift { direction: :early, misses: 3, years: 120 }
}

test "misses that each name just one card, as older decks' do, need two between them" {
  for (passed, is_shift) in [([1400, 1400, 1400], false), ([1400, 1400, 1410], true)] {
    missed = List.filled_by(3, i => slipped(1500 + i, "Fog", :early, 90, passed: passed[i]))
    expect (school_named(outsiders() + missed, "Fog").shift is not none) == is_shift
  }
}

test "a miss only went past a card while that lies wholly on the side that it went" {
  missed = [1510, 1520, 1530].map(
    year => slipped(year, "Fog", :late, 70, passed: 1600, also_passed: [1650])
  )
  for (from, misses) in [(1531, some(3)), (1530, none), (1400, none)] {
    moved = [1600, 1650].map(id => Card { ..known(id), span: Span { from, to: id } })
    expect school_named(moved.list() + missed, "Fog").shift?.misses == misses
  }
}

test "a second reading goes when its school's card turns out to be on the other side" {
  missed = [1510, 1520, 1530].map(year => {
    slipped(year, "Fog", :late, 70, passed: 1600, also_passed: [1800, 1810])
  })

  for (year, rival) in [(1521, some("Tin")), (1520, none)] {
    cards = outsiders() + missed + [Card { ..known(year, school: "Tin"), id: 1600 }]
    school = school_named(cards, "Fog")
    expect school.shift == Shift { direction: :late, misses: 3, years: 70 }
    expect school.rival(cards) == rival
  }
}

test "cards that have no school can't shift together" {
  loose = school_of("eeee", name: "")
  expect loose.shift is none and loose.cause(:early) == :stray
}

test "a card is a stray once its schoolmates have been seen to be in place" {
  expect school_of("ennn").cause(:early) == :unclear
  expect school_of("ernn").cause(:early) == :unclear
  expect school_of("errn").cause(:early) == :stray
  expect school_of("eerr").cause(:early) == :unclear
  expect school_of("rEer").cause(:early) == :unclear
  expect school_of("e").cause(:early) == :stray
}

test "each miss in a deck is put down to one cause" {
  others = [slipped(1700, "Tin", :late, 5), known(1701, school: "Tin"), known(1702, school: "Tin")]
  cards = outsiders()
    + others
    + school_of("eeel").cards
    + [slipped(1600, "Wax", :late, 5), event(1601, school: "Wax")]
  expect shifted_schools(cards).map(school => school.name) == ["Fog"]
  expect ids(missed_as(cards, :with_school)) == [1500, 1501, 1502]
  expect ids(missed_as(cards, :stray)) == [1503, 1700]
  expect ids(missed_as(cards, :unclear)) == [1600]
}

test "a shift that was mostly seen against one other school names that school" {
  others = [known(1400, school: "Tin"), known(1410, school: "Tin"), known(1420)]
  for (passed, rival) in [([1400, 1410, 1420], some("Tin")), ([1400, 1420, 1420], none)] {
    cards = passed.map(id => slipped(id + 50, "Fog", :early, 50, passed: id))
    expect school_named(others + cards, "Fog").rival(others + cards) == rival
  }
}

// Each list is one of Fog's misses: the card that it was measured against, and the others it
// passed.
fn rival_after(misses: List<List<Int>>) -> Text? {
  var cards: List<Card> = [
    known(1390, school: "Fog"),
    known(1400, school: "Tin"),
    known(1410, school: "Tin"),
    known(1420, school: "Wax"),
    known(1430),
  ]
  for i, passed in misses {
    cards.push(slipped(1500 + i, "Fog", :early, 50, passed: passed[0], also_passed: passed[1..]))
  }

  school = school_named(cards, "Fog")
  expect school.shift is not none
  school.rival(cards)
}

test "the second reading needs more than half of the misses that the notice counts" {
  expect rival_after([[1390, 1430], [1390, 1430], [1400]]) is none
  expect rival_after([[1400], [1410], [1430], [1430]]) is none
  expect rival_after([[1400, 1410], [1430], [1430]]) is none
  expect rival_after([[1400], [1410], [1430], [1390]]) == "Tin"
}

test "the second reading follows every card that was passed, and not just the one that's named" {
  expect rival_after([[1390, 1400], [1390, 1410], [1430]]) == "Tin"
  expect rival_after([[1400, 1420], [1400, 1420], [1420]]) == "Wax"
}

test "of two schools that were passed as often, the one that was measured against is named" {
  expect rival_after([[1400, 1420], [1400, 1420], [1420, 1400]]) == "Tin"
  expect rival_after([[1400, 1420], [1420, 1400], [1420, 1400]]) == "Wax"
}
