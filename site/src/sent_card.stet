// An answer that was sent in reply to a question.
import calls { Seen }
import widgets/dialog { Dialog }
import ../../src/answers { Version }
import ../../src/feedback
import ../../src/threads { SentAnswer, Thread }
import ./answer_pieces { Byline, HoldsFor, PartBadge }
import ./layout { FormButtons }

pub view SentCard(thread: Thread, sent: SentAnswer) {
  live answer = sent.answer
  live warning = warning_for(sent)

  <article class="card stack answer" class.stale={@warning is not none or sent.outcome is :misfit}>
    <h3><a href="/answers/{@answer.id}">{@answer.writing.title}</a></h3>
    <div class="row">
      <PartBadge answer={@answer}/>
      <HoldsFor series={@answer.series} range={@answer.writing.range}/>
      match sent.outcome {
        :solved => <span class="badge success">"Solved the problem"</span>
        :misfit => <span class="badge danger">"Reported as not fitting"</span>
        :undecided => if @warning is none { <span class="badge success">"Fits this car"</span> }
      }
      if sent.is_revised {
        <span class="badge warning">"Revised since it was sent"</span>
      }
    </div>

    // Advice that no longer holds is left out, so that nobody follows it by mistake.
    if @warning is some(warning) {
      <p class="alert danger">{warning}</p>
    } else {
      <p class="prose">{@answer.writing.body}</p>
      <Byline answer={@answer}/>
    }
    if sent.may_judge {
      <JudgingButtons thread={thread} title={@answer.writing.title} version={@answer.version}/>
    }
  </article>
}

view JudgingButtons(thread: Thread, title: Text, version: Version) {
  // allow(unchecked-edit): A thread is meant to grow as its asker watches.
  live progress = Seen.of(thread.progress)
  live decision = calls.deciding_on(version)
  var is_reporting = false

  <div class="row">
    if thread.summary.status is not :closed {
      <button
        class="primary"
        aria-label="{title} solved it"
        on.click={await Server.feedback.solved(@progress, @decision.seen)}
      >
        "That solved it"
      </button>
    }
    <button aria-label="{title} didn't fit" on.click={@is_reporting = true}>"It didn't fit"</button>
  </div>
  if @is_reporting {
    <Dialog aria-label="Report that it didn't fit" on.close={@is_reporting = false}>
      <form
        on.submit={
          await Server.feedback.report(thread.summary.id, @decision.seen, form)
          @is_reporting = false
        }
      >
        <h2>"Report that it didn't fit"</h2>
        <p class="muted">
          "Your question goes back to the experts, who will check the answer's range."
        </p>
        <div>
          <label>"What did you find?" <textarea name="reason" rows="4" required></textarea></label>
        </div>
        <FormButtons accept="Send the report" on.cancel={@is_reporting = false}/>
      </form>
    </Dialog>
  }
}

fn warning_for(sent: SentAnswer) -> Text? {
  if sent.answer.version.is_withdrawn {
    return "The experts have withdrawn this answer. Don't follow it."
  }

  if sent.fit is :fits { return none }
  "This no longer matches the car. {sent.fit.reason(sent.answer.series.assembly)}"
}
