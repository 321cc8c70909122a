// A sheet that has been checked, with each claim, her year and the true dates on a line of years.
import icons { Icon }
import ../library
import ../parts/appraise_button { AppraiseButton }
import ../parts/axis { Axis }
import ../parts/face { Face }
import ../parts/findings { Notices, WhyWrong }
import ../rules/card { Standing }
import ../rules/dates
import ../rules/scale
import ../rules/sheet { Line, Sheet }
import ../rules/span { Span, Year }

pub view Appraised(sheet: Sheet) {
  live right =
    sheet.lines.count(line => line.year() is not none and line.wrong_year(library.margin) is none)

  <header class="heading">
    <hgroup>
      <h1>"{@right} of {sheet.lines.size.with_noun("year", "years")} right"</h1>
      <p>
        "A year that you type is right if it's within {library.margin.years} years of the true dates, in the shaded stretch."
      </p>
    </hgroup>
    <div class="row">
      <AppraiseButton class="primary" autofocus/>
      <button on.click={library.deal()}>"Next row" <Icon name={icons.arrow_right}/></button>
    </div>
  </header>
  <ol class="wall results">
    for at, line in sheet.lines key at {
      if line.year() is some(year) { <Result line={line} year={year}/> }
    }
  </ol>
  <Notices/>
}

view Result(line: Line, year: Year) {
  live wrong = line.wrong_year(library.margin)

  <li data-tone={if @wrong is some(it) { it.direction.name } else { "right" }}>
    <Face card={line.card} is_wide/>
    <div class="said">
      <p>
        <strong class="verdict">
          if @wrong is some(it) { {findings.describe_year(it)} } else { "Right" }
        </strong>
        " "
        <span class="reply">{describe_reply(line)}</span>
      </p>
      if @wrong is some(it) { <WhyWrong wrong={it}/> }
      if library.deck.cards.first_where(card => card.id == line.card.id) is some(now) {
        if now.is_barred(library.margin) {
          <p class="standing" data-tone="barred">{Standing.barred.label}</p>
        } else if now.is_anchor(library.margin) and not line.card.is_anchor(library.margin) {
          <p class="standing" data-tone="anchor">"Now an anchor"</p>
        }
      }
      if not line.card.note.is_empty() { <small class="note">{line.card.note}</small> }
    </div>
    <YearLine span={line.card.span} claimed={line.claimed} year={year}/>
  </li>
}

fn describe_reply(line: Line) -> Text {
  truth = if line.is_true() { "true" } else { "false" }
  if line.reply == :accepted { "You accepted a {truth} claim." } else { "The claim was {truth}." }
}

view YearLine(span: Span, claimed: Year, year: Year) {
  (earliest, latest) = (span.from - library.margin.years, span.to + library.margin.years)
  years = scale.around(min(earliest, min(claimed, year)), max(latest, max(claimed, year)))

  <figure>
    <figcaption>
      <span><i class="claimed"></i>"Claimed {dates.write_year(claimed)}"</span>
      <span><i class="hers"></i>"Your year {dates.write_year(year)}"</span>
      <span><i class="truth"></i>"Dated {dates.write(span)}"</span>
    </figcaption>
    <div class="marks" aria-hidden="true">
      <i
        class="within-margin"
        style.left="{years.percent(earliest)}%"
        style.width="{years.percent(latest) - years.percent(earliest)}%"
      ></i>
      <i
        class="truth"
        style.left="{years.percent(span.from)}%"
        style.width="{years.width(span)}%"
      ></i>
      <i class="claimed" style.left="{years.percent(claimed)}%"></i>
      <i class="hers" style.left="{years.percent(year)}%"></i>
    </div>
    <Axis scale={years} most_ticks={5}/>
  </figure>
}
