import ./examples { event, known, slipped }

pub fn outsiders() -> List<Card> { [known(1400), known(1410), known(1800), known(1810)] }

// Each letter is a card: e for too early, l for too late, r for right and n for new. E and L are
// misses that only went past a schoolmate.
pub fn school_of(letters: Str, name: Str = "Fog") -> School {
  var cards = List<Card>()
  for i, letter in letters.bytes {
    year = 1500 + i
    cards.push(match letter {
      'e' => slipped(year, name, :early, u32(10 * (i + 1)), passed: 1400, also_passed: [1410])
      'l' => slipped(year, name, :late, u32(10 * (i + 1)), passed: 1810, also_passed: [1800])
      'E' => slipped(year, name, :early, 1, passed: year - 1)
      'L' => slipped(year, name, :late, 1, passed: year + 1)
      'r' => known(year, school: name)
      else => event(year, school: name)
    })
  }

  school_named(outsiders() + cards, name)
}

test "most of a school going one way is a shift, by the median of its misses" {
  expect school_of("eeerrn").shift == Shift { direction: :early, misses: 3, years: 20 }
  expect school_of("rllll").shift == Shift { direction: :late, misses: 4, years: 30 }
  expect school_of("eeel").shift?.direction == Direction.early
  expect school_of("ee").shift?.direction == Direction.early
}

test "too few cards, half a school and misses both ways aren't shifts" {
  for letters in ["", "e", "er", "een", "eennnn", "eeerrr", "eeell"] {
    expect (letters, school_of(letters).shift) == (letters, none)
  }
}

test "a miss inside the school doesn't count toward a shift or against one, but has been tried" {
  expect school_of("eeE").shift is none
  expect school_of("eeeEE").shift == Shift { direction: :early, misses: 3, years: 20 }
  expect school_of("LLeee").shift == Shift { direction: :early, misses: 3, years: 40 }
  expect school_of("eeeEEE").shift is none
}

test "a miss counts if it was measured against a schoolmate, and also went past other cards" {
  missed = [1510, 1520, 1530].map(year => {
    slipped(year, "Fog", :early, 120, passed: 1390, also_passed: [1400, 1410])
  })

  school = school_named(outsiders() + missed + [known(1390, school: "Fog")], "Fog")
  expect school.shift == Shift { direction: :early, misses: 3, years: 120 }
}

test "misses that each name just one card, as older decks' do, need two between them" {
  for (passed, is_shift) in [([1400, 1400, 1400], false), ([1400, 1400, 1410], true)] {
    missed = List.filled_by(3, i => slipped(1500 + i, "Fog", :early, 90, passed: passed[i]))
    expect (school_named(outsiders() + missed, "Fog").shift is not none) == is_shift
  }
}

test "a miss only went past a card while that lies wholly on the side that it went" {
  missed = [1510, 1520, 1530].map(
    year => slipped(year, "Fog", :late, 70, passed: 1600, also_passed: [1650])
  )
  for (from, misses) in [(1531, some(3)), (1530, none), (1400, none)] {
    moved = [1600, 1650].map(id => Card { ..known(id), span: Span { from, to: id } })
    expect school_named(moved.list() + missed, "Fog").shift?.misses == misses
  }
}
