// A member's reports that an answer didn't fit, for an expert to review.
import calls
import widgets/relative_time { RelativeTime }
import ../../src/reviews { ShownReportCard }
import ./answer_pieces { HoldsFor, PartBadge }
import ./wording

pub view ReportCard(card: ShownReportCard) {
  live answer = card.answer
  live decision = calls.deciding_on(card.id)

  <article class="card stack report-card">
    <div class="row">
      <h3><a href="/answers/{@answer.id}">{@answer.writing.title}</a></h3>
      <PartBadge answer={@answer}/>
      if @answer.version.is_withdrawn {
        <span class="badge">"Withdrawn since"</span>
      } else if @answer.version.revision != card.id.revision {
        <span class="badge">"Revised since"</span>
      }
      <span class="end"><HoldsFor series={@answer.series} range={@answer.writing.range}/></span>
    </div>
    for i, report in card.reports key i {
      <div class="row">
        <p class="reported">
          "It didn't fit {card.reporter}'s {report.marking.assembly.name}, "
          <strong class="serial">{wording.serial(report.marking)}</strong>
        </p>
        <small class="muted end"><RelativeTime at={report.at} is_past={true}/></small>
      </div>
      <blockquote class="prose" class.long={report.reason.size > 1000}>{report.reason}</blockquote>
    }
    <div class="row">
      <a class="button ghost end" href="/questions/{card.id.question_id}">"Open the question"</a>
      <a class="button" href="/answers/{@answer.id}/revise">"Revise the answer"</a>
      <button
        aria-label="{card.reporter}'s report on {@answer.writing.title} is dealt with"
        on.click={await Server.reviews.mark_reviewed(@decision.seen)}
      >
        "Dealt with"
      </button>
    </div>
  </article>
}
