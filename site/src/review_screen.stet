// What needs an expert's second look.
import calls
import extra/data_table/pagination { Pagination }
import ../../src/answers { ShownAnswer }
import ../../src/overlaps { Overlap, Pair }
import ../../src/reviews
import ./answer_pieces { Byline, HoldsFor, PartBadge }
import ./layout { Shell }
import ./report_card { ReportCard }
import ./wording

view ReviewScreen(edit page: Int = 1) at "/review" in Shell {
  live waiting = await Server.reviews.unreviewed(@page)
  live flagged = await Server.overlaps.flagged()

  // Otherwise a page that has gone would come back by itself with the next report.
  task stay_on_the_page_shown {
    restart on @waiting.page

    @page = @waiting.page
  }

  <title>"Review"</title>
  <h1>"Review"</h1>
  <section class="stack">
    <h2>"Answers that didn't fit ({@waiting.count})"</h2>
    if @waiting.count == 0 { <p class="empty">"No reports are waiting."</p> }
    if @waiting.page_count > 1 {
      <Pagination
        page={@waiting.page}
        page_count={@waiting.page_count}
        label="Pages of reports"
        on.change={@page = value}
      />
    }
    for card in @waiting.cards key (card.id.question_id, card.id.answer_id) {
      <ReportCard card={card}/>
    }
  </section>
  <section class="stack">
    <h2>"Overlapping answers ({@flagged.count})"</h2>
    if @flagged.count == 0 {
      <p class="empty">"No overlaps are waiting to be settled."</p>
    }
    for overlap in @flagged.first key (overlap.one.id, overlap.other.id) {
      <OverlapCard overlap={overlap}/>
    }
    if @flagged.count > @flagged.first.size {
      <p class="muted">"The rest will be listed as you settle these."</p>
    }
  </section>
}

view OverlapCard(overlap: Overlap) {
  live decision = calls.deciding_on(Pair { one: overlap.one.version, other: overlap.other.version })

  <article class="card stack overlap">
    <div class="row">
      <h3>
        "{overlap.one.writing.topic.label}: "
        if overlap.shared is some(shared) {
          "both hold for {wording.range(overlap.one.series, shared)}"
        } else {
          "one car could have both {wording.scope(overlap.one)} and {wording.scope(overlap.other)}"
        }
      </h3>
      <button
        class="end"
        aria-label="{overlap.one.writing.title} and {overlap.other.writing.title} are both right"
        on.click={await Server.overlaps.settle(@decision.seen)}
      >
        "Both are right"
      </button>
    </div>
    <div class="columns">
      <OverlapSide answer={overlap.one}/>
      <OverlapSide answer={overlap.other}/>
    </div>
  </article>
}

view OverlapSide(answer: ShownAnswer) {
  <div class="stack side">
    <a href="/answers/{answer.id}"><strong>{answer.writing.title}</strong></a>
    <div class="row">
      <PartBadge answer={answer}/>
      <HoldsFor series={answer.series} range={answer.writing.range}/>
    </div>
    <p class="prose">{answer.writing.body}</p>
    <div class="row">
      <Byline answer={answer}/>
      <a
        class="button small end"
        href="/answers/{answer.id}/revise"
        aria-label="Revise {answer.writing.title}"
      >
        "Revise"
      </a>
    </div>
  </div>
}
