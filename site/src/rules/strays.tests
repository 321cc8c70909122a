import ./examples { event, ids, known, slipped }
import ./shifts { outsiders, school_of, shifted_schools }

test "cards that have no school can't shift together" {
  loose = school_of("eeee", name: "")
  expect loose.shift is none and cause_of(loose, :early) == :stray
}

test "a card is a stray once its schoolmates have been seen to be in place" {
  expect cause_of(school_of("ennn"), :early) == :unclear
  expect cause_of(school_of("ernn"), :early) == :unclear
  expect cause_of(school_of("errn"), :early) == :stray
  expect cause_of(school_of("eerr"), :early) == :unclear
  expect cause_of(school_of("rEer"), :early) == :unclear
  expect cause_of(school_of("e"), :early) == :stray
}

test "each miss in a deck is put down to one cause" {
  others = [slipped(1700, "Tin", :late, 5), known(1701, school: "Tin"), known(1702, school: "Tin")]
  cards = outsiders()
    + others
    + school_of("eeel").cards
    + [slipped(1600, "Wax", :late, 5), event(1601, school: "Wax")]
  expect shifted_schools(cards).map(school => school.name) == ["Fog"]
  expect ids(missed_as(cards, :with_school)) == [1500, 1501, 1502]
  expect ids(missed_as(cards, :stray)) == [1503, 1700]
  expect ids(missed_as(cards, :unclear)) == [1600]
}
