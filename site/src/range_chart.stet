// A chart of where one answer's range lies among the others for its topic and series. Those
// about another part are left out.
import locale
import ../../share/bands { Band }
import ../../share/matching { Scope }
import ../../share/serials { Range }
import ../../share/topics { Topic }
import ../../src/library { Spine }
import ../../src/series { ListedSeries }
import ./wording

// `id` is the answer's, or "" for one that hasn't been saved yet.
pub view RangeChart(id: Text, topic: Topic, part_id: Text?, series: ListedSeries, range: Range) {
  live shelf = Server.library.shelf(topic)
  live others = (@shelf else []).filter(spine => {
    spine.id != id
      and spine.scope.series_id == series.id
      and not matching.are_different_parts(spine.part_id, part_id)
  })

  live own = Spine { id, title: "This answer", scope: scope_of(series, range), part_id }
  live spines = ([@own] + @others).sorted_by(spine => spine.scope.range.first)
  live columns = bands.of(@spines.map(spine => spine.scope.range))

  if not @others.is_empty() {
    <figure>
      <figcaption>"{topic.label} answers for the {wording.series_in_full(series)}"</figcaption>
      <div class="scroller" tabindex="0" role="group" aria-label="Ranges">
        <div class="line" aria-hidden="true">
          <span class="name"></span>
          for band in @columns key band.numbers.first { <BandHeading band={band}/> }
        </div>
        for spine in @spines {
          <Bar spine={spine} series={series} columns={@columns} is_own={spine.id == id}/>
        }
      </div>
      <small class="muted">
        "Not to scale. Shaded columns have more than one answer."
        <span class="narrow-only">" Swipe sideways for later numbers."</span>
      </small>
    </figure>
  }
}

view BandHeading(band: Band) {
  <span class="band heading" class.crowded={band.depth > 1}>
    "{band.numbers.first} "
    <small>
      if band.numbers.last is some(last) { "to {last}" } else { "onward" }
    </small>
  </span>
}

view Bar(spine: Spine, series: ListedSeries, columns: List<Band>, is_own: Bool) {
  <div class="line bar" class.own={is_own}>
    <span class="name">
      if is_own {
        <strong>{spine.title}</strong>
      } else {
        <a href="/answers/{spine.id}">{spine.title}</a>
      }
      <span class="sr-only">"({wording.range(series, spine.scope.range)})"</span>
    </span>
    for band in columns key band.numbers.first {
      <span
        class="band"
        class.covered={spine.scope.range.has(band.numbers.first)}
        class.crowded={band.depth > 1}
      ></span>
    }
  </div>
}

// Tells an expert who is still typing a range which answers it would overlap.
pub view OverlapWarning(
  id: Text,
  topic: Topic,
  part_id: Text?,
  series: ListedSeries,
  range: Range,
) {
  live shelf = Server.library.shelf(topic)
  live scope = scope_of(series, range)
  live titles = (@shelf else [])
    .filter(
      spine => spine.id != id and matching.overlap(@scope, part_id, spine.scope, spine.part_id)
    )
    .map(spine => "“{spine.title}”")

  if not @titles.is_empty() {
    <p class="alert warning" role="status">
      "This overlaps {locale.list(@titles)}. You can still save it, and it will be flagged for review"
      if id.is_empty() {
        "."
      } else {
        ", unless an expert has said that both are right as they're worded."
      }
    </p>
  }
}

fn scope_of(series: ListedSeries, range: Range) -> Scope {
  Scope { assembly: series.assembly, series_id: series.id, range }
}
