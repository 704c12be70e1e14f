// An answer that was sent in reply to a question.
import ../../src/threads { SentAnswer }
import ./answer_parts { Byline, HoldsFor }

pub view SentCard(sent: SentAnswer) {
  live answer = sent.answer
  live warning = warning_for(sent)

  <article class="card stack answer" class.stale={@warning is not none}>
    <h3><a href="/answers/{@answer.id}">{@answer.writing.title}</a></h3>
    <div class="row">
      <HoldsFor series={@answer.series} range={@answer.writing.range}/>
      if @warning is none { <span class="badge success">"Fits this car"</span> }
      if sent.is_revised {
        <span class="badge warning">"Revised since it was sent"</span>
      }
    </div>

    // Advice that no longer holds is left out, so that nobody follows it by mistake.
    if @warning is some(warning) {
      <p class="alert danger">{warning}</p>
    } else {
      <p class="prose">{@answer.writing.body}</p>
      <Byline answer={@answer}/>
    }
  </article>
}

fn warning_for(sent: SentAnswer) -> Text? {
  if sent.answer.version.is_withdrawn {
    return "The experts have withdrawn this answer. Don't follow it."
  }

  if sent.fit is :fits { return none }
  "This no longer matches the car. {sent.fit.reason(sent.answer.series.assembly)}"
}
