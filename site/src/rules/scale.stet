// Lays years out along an axis.
import ./span { Span }

pub data Scale { from: Int, to: Int } where from < to

// A scale that has all of these years, and a little room at each end.
pub fn covering(spans: [Span]) -> Scale {
  around(spans.map(span => span.from).min() else 0, spans.map(span => span.to).max() else 0)
}

pub fn around(from: Int, to: Int) -> Scale {
  require from <= to

  padding = (to - from) / 30 + 1
  Scale { from: from - padding, to: to + padding }
}

pub fn Scale.percent(self, year: Int) -> F64 { 100.0 * F64(year - @from) / F64(@to - @from) }

pub fn Scale.width(self, span: Span) -> F64 { @percent(span.to) - @percent(span.from) }

spec fn keeps_overlaps_apart(spans: [Span], lines: [Int]) -> Bool {
  lines.size <= spans.size and every j in 0..lines.size {
    every i in 0..j {
      lines[i] != lines[j] or spans[i].to < spans[j].from or spans[j].to < spans[i].from
    }
  }
}

// The line that each span is drawn on, which is the first where it has room.
pub fn tiers(spans: [Span]) -> List<Int> {
  claim result.size == spans.size and keeps_overlaps_apart(spans, result)

  var chosen = List<Int>()
  for at, span in spans {
    var taken = Set<Int>()
    for i, other in spans[..at] {
      invariant every k in 0..i { span.distance_to(spans[k]) > 0 or taken.has(chosen[k]) }

      if span.distance_to(other) == 0 { _ = taken.add(chosen[i]) }
    }

    var tier = 0
    while taken.has(tier) { tier += 1 }
    chosen.push(tier)
  }

  chosen
}

// Up to `most` round years to label.
pub fn Scale.ticks(self, most: Int) -> List<Int> {
  require most >= 2

  step = round_step((@to - @from) / most + 1)
  var ticks = List<Int>()
  for multiple in (@from - 1).ceil_div(step)..=@to.floor_div(step) {
    // The round years before the era are counted from 1 BC, which is year 0.
    year = if multiple > 0 { multiple * step } else { multiple * step + 1 }
    if @from <= year <= @to and not ticks.has(year) { ticks.push(year) }
  }

  ticks
}

// The first of 1, 2, 5, 10, 20, 50 and so on that's at least `least`.
fn round_step(least: Int) -> Int {
  var power = 1
  while 5 * power < least { power *= 10 }
  if power >= least { power } else if 2 * power >= least { 2 * power } else { 5 * power }
}
