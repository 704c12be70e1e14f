// A chart of where one answer's range lies among the others for its topic and series. Those
// about another part are left out.
import ../../share/bands { Band }
import ../../share/matching
import ../../src/library { Spine }
import ../../src/series { ListedSeries }
import ./placement { Placement }
import ./wording

// The answer's own bar has this in place of an id, which it may not have yet.
const own_key = "own"

pub view RangeChart(own: Placement) {
  live shelf = Server.library.shelf(own.topic)
  live series = own.series
  live others = (@shelf else []).filter(spine => {
    spine.id != own.answer_id
      and spine.scope.series_id == @series.id
      and not matching.are_different_parts(spine.part_id, own.part_id)
  })

  live own_spine = Spine {
    id: own_key,
    title: "This answer",
    scope: own.scope(),
    part_id: own.part_id,
  }

  live spines = ([@own_spine] + @others).sorted_by(spine => spine.scope.range.first)
  live columns = bands.of(@spines.map(spine => spine.scope.range))

  if not @others.is_empty() {
    <figure>
      <figcaption>"{own.topic.label} answers for the {wording.series_in_full(@series)}"</figcaption>
      <div class="scroller" tabindex="0" role="group" aria-label="Ranges">
        <div class="line" aria-hidden="true">
          <span class="name"></span>
          for band in @columns key band.numbers.first { <BandHeading band={band}/> }
        </div>
        for spine in @spines {
          <Bar spine={spine} series={@series} columns={@columns} is_own={spine.id == own_key}/>
        }
      </div>
      <small class="muted">
        "Not to scale. Shaded columns have more than one answer."
        <span class="narrow-only">" Swipe sideways for later numbers."</span>
      </small>
    </figure>
  }
}

view BandHeading(band: Band) {
  <span class="band heading" class.crowded={band.depth > 1}>
    "{band.numbers.first} "
    <small>
      if band.numbers.last is some(last) { "to {last}" } else { "onward" }
    </small>
  </span>
}

view Bar(spine: Spine, series: ListedSeries, columns: List<Band>, is_own: Bool) {
  <div class="line bar" class.own={is_own}>
    <span class="name">
      if is_own {
        <strong>{spine.title}</strong>
      } else {
        <a href="/answers/{spine.id}">{spine.title}</a>
      }
      <span class="sr-only">"({wording.range(series, spine.scope.range)})"</span>
    </span>
    for band in columns key band.numbers.first {
      <span
        class="band"
        class.covered={spine.scope.range.has(band.numbers.first)}
        class.crowded={band.depth > 1}
      ></span>
    }
  </div>
}
