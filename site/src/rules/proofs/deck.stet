// Why a row that shows a school's fault again can't end its notice.
part of deck

proof fn repeated_faults_keep_their_shifts(
  before: [Card],
  after: [Card],
  row: [Piece],
  round_number: Int,
) {
  require have_recorded(before, after, row, round_number)
  claim every name: Text {
    every direction: Direction { keeps_its_shift(before, after, row, name, direction) }
  }

  prove every name: Text {
    every direction: Direction { keeps_its_shift(before, after, row, name, direction) }
  } by {
    if shifts.meets_the_rule(before, name, direction)
        and held.repeats_the_fault(row, name, direction, before) {
      shifts.more_evidence_keeps_a_shift(before, after, name, direction)
    }
  }
}
