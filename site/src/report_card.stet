// A member's report that an answer didn't fit, for an expert to review.
import calls
import widgets/relative_time { RelativeTime }
import ../../src/reviews { ShownReport }
import ./answer_parts { HoldsFor, PartBadge }
import ./wording

pub view ReportCard(report: ShownReport) {
  live answer = report.answer
  live decision = calls.deciding_on(report.id)

  <article class="card stack report">
    <div class="row">
      <h3><a href="/answers/{@answer.id}">{@answer.writing.title}</a></h3>
      <PartBadge answer={@answer}/>
      if @answer.version.is_withdrawn {
        <span class="badge">"Withdrawn since"</span>
      } else if @answer.version.revision != report.id.revision {
        <span class="badge">"Revised since"</span>
      }
      <span class="end"><HoldsFor series={@answer.series} range={@answer.writing.range}/></span>
    </div>
    for i, finding in report.findings key i {
      <div class="row">
        <p class="finding">
          "It didn't fit {report.reporter}'s {finding.marking.assembly.name}, "
          <strong class="serial">{wording.serial(finding.marking)}</strong>
        </p>
        <small class="muted end"><RelativeTime at={finding.at} is_past={true}/></small>
      </div>
      <blockquote class="prose" class.long={finding.reason.size > 1000}>
        {finding.reason}
      </blockquote>
    }
    <div class="row">
      <a class="button ghost end" href="/questions/{report.id.question_id}">"Open the question"</a>
      <a class="button" href="/answers/{@answer.id}/revise">"Revise the answer"</a>
      <button
        aria-label="{report.reporter}'s report on {@answer.writing.title} is dealt with"
        on.click={await Server.reviews.mark_reviewed(@decision.seen)}
      >
        "Dealt with"
      </button>
    </div>
  </article>
}
