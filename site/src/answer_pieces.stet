// The pieces from which an answer is drawn, wherever it's shown.
import locale
import ../../share/serials { Range }
import ../../src/answers { ShownAnswer }
import ../../src/reviews { TrackRecord }
import ../../src/series { ListedSeries }
import ./wording

pub view HoldsFor(series: ListedSeries, range: Range) {
  <span class="holds-for">
    "{series.name} {series.assembly.name} "
    <span class="serial">{wording.range(series, range)}</span>
  </span>
}

pub view PartBadge(answer: ShownAnswer) {
  if answer.part is some(listed) {
    <span class="badge part"><span class="sr-only">"Part: "</span>{listed.name}</span>
  }
}

pub view Byline(answer: ShownAnswer) {
  <small class="muted byline">
    "By {answer.written.name}, {locale.moment_date(answer.written.at)}."
    if answer.revised is some(revised) {
      " Revised by {revised.name}, {locale.moment_date(revised.at)}."
    }
  </small>
}

pub view RecordBadges(record: TrackRecord) {
  if record.solved > 0 {
    <span class="badge success track-record">
      "Solved {record.solved.with_noun("question", "questions")}"
    </span>
  }
  if record.unreviewed > 0 {
    <a class="badge danger track-record" href="/review">
      "{record.unreviewed.with_noun("report", "reports")} of not fitting"
    </a>
  }
}
