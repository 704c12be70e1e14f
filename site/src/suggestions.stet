// The earlier answers that an expert is offered for a question.
import calls
import ../../src/offers { Offer }
import ../../src/replies
import ../../src/threads { Summary }
import ./answer_pieces { Byline, HoldsFor, RecordBadges }
import ./offer_headings { UnderHeadings }

pub view Suggestions(question: Summary) {
  live found = Server.offers.for_question(question.id)

  <section class="stack suggestions">
    <div class="row">
      <h2>"Earlier answers that fit this car"</h2>
      <a class="button end" href="/questions/{question.id}/answer">"Write a new answer"</a>
    </div>
    if @found is some(found) {
      if found.fitting.is_empty() {
        <p class="empty">"The library has nothing to send on this topic for these numbers."</p>
      }
      <UnderHeadings fitting={found.fitting}>
        view item(offer) { <Suggestion question_id={question.id} offer={offer}/> }
      </UnderHeadings>
      for held in found.held_back {
        <p class="alert warning">
          "{held.count.with_noun("more answer", "more answers")} can't be offered while the {held.assembly.name}'s series or number is unknown. You could ask {question.asker} for it."
        </p>
      }
    }
  </section>
}

view Suggestion(question_id: Text, offer: Offer) {
  live answer = offer.answer
  live decision = calls.deciding_on(offer.answer.version)

  <article class="card stack answer">
    <h5><a href="/answers/{@answer.id}">{@answer.writing.title}</a></h5>
    <div class="row">
      <HoldsFor series={@answer.series} range={@answer.writing.range}/>
      if offer.record is some(record) { <RecordBadges record={record}/> }
      if offer.was_reported {
        <span class="badge danger">"Didn't fit this car before"</span>
      }
      if offer.is_flagged { <span class="badge warning">"Overlaps another answer"</span> }
    </div>
    <p class="prose">{@answer.writing.body}</p>
    <div class="row">
      <Byline answer={@answer}/>
      <button
        class="primary end"
        aria-label="Send {@answer.writing.title}"
        on.click={await Server.replies.send(question_id, @decision.seen)}
      >
        "Send this answer"
      </button>
    </div>
  </article>
}
