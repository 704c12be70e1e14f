// A chart of where one answer's range lies among the others for its topic and series.
import locale
import ../../share/bands { Band }
import ../../share/serials { Range }
import ../../share/topics { Topic }
import ../../src/library { Spine }
import ../../src/series { ListedSeries }
import ./wording

// `id` is the answer's, or "" for one that hasn't been saved yet.
pub view RangeChart(id: Text, topic: Topic, series: ListedSeries, range: Range) {
  live shelf = Server.library.shelf(topic, series.id)
  live others = (@shelf else []).filter(spine => spine.id != id)
  live spines =
    ([Spine { id, title: "This answer", range }] + @others).sorted_by(spine => spine.range.first)
  live columns = bands.of(@spines.map(spine => spine.range))

  if not @others.is_empty() {
    <figure>
      <figcaption>"{topic.label} answers for the {wording.series_in_full(series)}"</figcaption>
      <div class="scroller" tabindex="0" role="group" aria-label="Ranges">
        <div class="line" aria-hidden="true">
          <span class="name"></span>
          for band in @columns key band.numbers.first { <BandHeading band={band}/> }
        </div>
        for spine in @spines {
          <Bar spine={spine} series={series} columns={@columns} is_own={spine.id == id}/>
        }
      </div>
      <small class="muted">
        "Not to scale. Shaded columns have more than one answer."
        <span class="narrow-only">" Swipe sideways for later numbers."</span>
      </small>
    </figure>
  }
}

view BandHeading(band: Band) {
  <span class="band heading" class.crowded={band.depth > 1}>
    "{band.numbers.first} "
    <small>
      if band.numbers.last is some(last) { "to {last}" } else { "onward" }
    </small>
  </span>
}

view Bar(spine: Spine, series: ListedSeries, columns: List<Band>, is_own: Bool) {
  <div class="line bar" class.own={is_own}>
    <span class="name">
      if is_own {
        <strong>{spine.title}</strong>
      } else {
        <a href="/answers/{spine.id}">{spine.title}</a>
      }
      <span class="sr-only">"({wording.range(series, spine.range)})"</span>
    </span>
    for band in columns key band.numbers.first {
      <span
        class="band"
        class.covered={spine.range.has(band.numbers.first)}
        class.crowded={band.depth > 1}
      ></span>
    }
  </div>
}

// Tells an expert who is still typing a range which answers it would overlap.
pub view OverlapWarning(id: Text, topic: Topic, series: ListedSeries, range: Range) {
  live shelf = Server.library.shelf(topic, series.id)
  live titles = (@shelf else [])
    .filter(spine => spine.id != id and spine.range.shared_with(range) is not none)
    .map(spine => "“{spine.title}”")

  if not @titles.is_empty() {
    <p class="alert warning" role="status">
      "This overlaps {locale.list(@titles)}. You can still save it, and it will be flagged for review."
    </p>
  }
}
