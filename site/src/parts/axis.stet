import ../rules/dates
import ../rules/scale { Scale }

pub view Axis(scale: Scale, most_ticks: Int = 10) {
  <div class="axis" aria-hidden="true">
    for year in scale.ticks(most_ticks) {
      <span style.left="{scale.percent(year)}%">{dates.write_year(year)}</span>
    }
  </div>
}
