// How many customers a minimum would have stranded at each recent count, which shows whether
// waiting will bring it within the limit.
import locale
import ../../share/versions { AppVersion }
import ../../src/plan { TrendPoint }

pub view Trend(minimum: AppVersion, points: List<TrendPoint>, limit: Int?) {
  live top = max(1, max(limit else 0, points.map(point => point.stranded).max() else 0))

  <section>
    <header>
      <hgroup>
        <h2>"Stranded at {minimum}, over time"</h2>
        <p>"Each recent set of counts, against today's list of releases."</p>
      </hgroup>
      if limit is some(most) { <p class="limit-key">"Limit of {most.with_commas()}"</p> }
    </header>
    <div class="trend-scroller">
      <div class="trend">
        <ol>
          for point in points {
            <li
              class.over-limit={limit is some(most) and point.stranded > most}
              style.height="{percent(point.stranded, @top)}%"
            >
              <time>{locale.date(point.date)}</time>
              <span>{point.stranded.with_commas()}</span>
            </li>
          }
        </ol>
        if limit is some(most) {
          <div class="limit-line" style.bottom="{percent(most, @top)}%"></div>
        }
      </div>
    </div>
  </section>
}

fn percent(part: Int, whole: Int) -> F64 { F64(part) * 100.0 / F64(whole) }
