// Why a row that shows a school's fault again can't end its notice.
part of deck

proof fn a_repeated_fault_keeps_its_shift(
  before: [Card],
  after: [Card],
  row: [Piece],
  round_number: Int,
  name: Str,
  direction: Direction,
) {
  require have_recorded(before, after, row, round_number)
  claim if diagnosis.meets_the_rule(before, name, direction)
      and held.repeats_the_fault(row, name, direction, before) {
    diagnosis.meets_the_rule(after, name, direction)
  }

  if diagnosis.meets_the_rule(before, name, direction)
      and held.repeats_the_fault(row, name, direction, before) {
    diagnosis.more_evidence_keeps_a_shift(before, after, name, direction)
  }
}
