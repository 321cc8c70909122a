import ./card { Direction }
import ./examples { event, known }
import ./span { Year }

fn pinned(year: Year) -> Piece { Piece { card: known(year), is_pinned: true } }

fn placed(year: Year) -> Piece { Piece { card: event(year), is_pinned: false } }

fn missed(direction: Direction, years: u32, passed: Int, also_passed: List<Int> = []) -> Answer? {
  Answer.missed(Miss { direction, years, passed, also_passed })
}

fn answers(row: [Piece]) -> List<Answer?> { mark_row(row).map(mark => mark.answer) }

test "a stray card is measured against the farthest anchor that it passed" {
  row = [placed(1650), pinned(1500), placed(1550), pinned(1600), pinned(1700)]
  expect mistakes(row) == 1
  expect answers(row)
    == [missed(:early, 150, 1500, also_passed: [1550, 1600]), none, Answer.right, none, none]
  expect mark_row(row)[0].passed?.id == 1500
}

test "a card that's swapped with an anchor takes the blame" {
  expect answers([pinned(1600), placed(1580)]) == [none, missed(:late, 20, 1600)]
}

test "a school on the wrong side of one anchor is one mistake, and a miss for each of its cards" {
  row = [pinned(1400), placed(1510), placed(1520), placed(1540), pinned(1500)]
  expect mistakes(row) == 1
  expect answers(row) == [
    none,
    missed(:early, 10, 1500),
    missed(:early, 20, 1500),
    missed(:early, 40, 1500),
    Answer.doubted,
  ]
}

test "with no anchors, a card is measured against those that stay" {
  expect answers([placed(1600), placed(1700), placed(1500)])
    == [Answer.right, Answer.right, missed(:late, 200, 1700, also_passed: [1600])]
}

test "a miss doesn't go past a placed card that must move" {
  row = [placed(1900), placed(1800), pinned(1500), pinned(1600)]
  expect answers(row)[0] == missed(:early, 400, 1500, also_passed: [1600])
}

test "a miss only goes past cards in its own direction" {
  row = [placed(1700), placed(1710), placed(1720), placed(1600), pinned(1500)]
  expect answers(row)[3] == missed(:early, 100, 1500)
}

// The years are few, so that ties and overlaps are common.
type Small = Int where 0 <= it <= 12

test "mending a row orders it, and only moves the cards that it said" (
  drawn: List<(Small, Small, Bool)>,
) {
  var row = List<Piece>()
  for id, (from, length, is_pinned) in drawn.first_items(9) {
    row.push(Piece {
      card: Card { id, title: "", span: Span { from, to: from + length / 4 } },
      is_pinned,
    })
  }

  marks = mark_row(row)
  fixed = mended(marks)
  expect fixed.sorted_by(mark => mark.piece.card.id) == marks
  expect mistakes(fixed.map(mark => mark.piece)) == 0
  expect fixed.filter(mark => not mark.must_move) == marks.filter(mark => not mark.must_move)

  // A card that she placed and that must move always has a direction to report.
  expect marks.all(mark => mark.piece.is_pinned or mark.answer != Answer.doubted)
}

fn with_run(piece: Piece, run: Size) -> Piece {
  Piece { ..piece, card: Card { ..piece.card, answers: List.filled(run, :right) } }
}

fn moving(row: [Piece]) -> List<Int> {
  mark_row(row).filter(mark => mark.must_move).map(mark => mark.piece.card.id)
}

test "an anchor stays ahead of any run, and a longer run ahead of a shorter one" {
  expect moving([with_run(placed(1600), 6), pinned(1500)]) == [1600]
  expect moving([with_run(placed(1600), 1), with_run(placed(1500), 2)]) == [1600]
  expect moving([with_run(placed(1600), 2), with_run(placed(1500), 1)]) == [1500]
}

test "when one of two anchors has to move, the one with the longer run stays" {
  middle = [placed(1650), placed(1660), placed(1400), placed(1410)]
  expect moving([with_run(pinned(1500), 6)] + middle + [pinned(1600)]) == [1400, 1410, 1600]
  expect moving([pinned(1500)] + middle + [with_run(pinned(1600), 6)]) == [1500, 1650, 1660]
}
