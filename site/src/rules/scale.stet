// Lays years out along an axis.
import ./span { Span }

pub data Scale { from: Int, to: Int } where from < to

// A scale that has all of these years, and a little room at each end.
pub fn covering(spans: [Span]) -> Scale {
  from = spans.map(span => span.from).min() else 0
  to = spans.map(span => span.to).max() else 0
  margin = (to - from) / 30 + 1
  Scale { from: from - margin, to: to + margin }
}

pub fn Scale.percent(self, year: Int) -> F64 { 100.0 * F64(year - @from) / F64(@to - @from) }

pub fn Scale.width(self, span: Span) -> F64 { @percent(span.to) - @percent(span.from) }

// Up to `most` round years to label.
pub fn Scale.ticks(self, most: Int) -> List<Int> {
  require most >= 2

  step = round_step((@to - @from) / most + 1)
  var ticks = List<Int>()
  for multiple in (@from - 1).ceil_div(step)..=@to.floor_div(step) {
    // The round years before the era are counted from 1 BC, which is year 0.
    year = if multiple > 0 { multiple * step } else { multiple * step + 1 }
    if @from <= year <= @to and not ticks.has(year) { ticks.push(year) }
  }

  ticks
}

// The first of 1, 2, 5, 10, 20, 50 and so on that's at least `least`.
fn round_step(least: Int) -> Int {
  var power = 1
  while 5 * power < least { power *= 10 }
  if power >= least { power } else if 2 * power >= least { 2 * power } else { 5 * power }
}
