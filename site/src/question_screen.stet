// One question, as its asker or an expert sees it.
import calls { Seen }
import drafts
import editing { Draft }
import ../../src/questions
import ../../src/state { Body }
import ../../src/threads { Summary, Thread }
import ./layout { Shell }
import ./plate { Plate }
import ./question_list { StatusBadge }
import ./suggestions { Suggestions }
import ./thread { Timeline }
import ./writing_fields { TopicField }

view QuestionScreen(id: Text) at "/questions/{id}" in Shell {
  live thread = await Server.threads.one(id)
  live summary = @thread.summary

  <title>{@summary.title}</title>
  <header>
    <hgroup>
      <p class="eyebrow">{@summary.topic.label}</p>
      <h1>{@summary.title}</h1>
    </hgroup>
    <StatusBadge status={@summary.status}/>
    if @thread.car.is_mine { <CloseButton thread={@thread}/> }
  </header>
  <div class="beside aside-first">
    <div class="stack roomy">
      <Timeline thread={@thread}/>
      if @summary.status is not :closed {
        if not @thread.car.is_mine { <Suggestions question={@summary}/> }
        <MessageForm thread={@thread}/>
      }
    </div>
    <aside class="stack">
      <Plate car={@thread.car}/>
      <a href="/cars/{@thread.car.id}">
        if @thread.car.is_mine { "Update these numbers" } else { "See this car's notes and swaps" }
      </a>
      if not @thread.car.is_mine and @summary.status is not :closed {
        <MoveForm question={@summary}/>
      }
    </aside>
  </div>
}

view CloseButton(thread: Thread) {
  // allow(unchecked-edit): A thread is meant to grow as its asker watches.
  live seen = Seen.of(thread.progress)

  if thread.summary.status is :closed {
    <button on.click={await Server.questions.reopen(@seen)}>"Reopen"</button>
  } else {
    <button on.click={await Server.questions.close(@seen)}>"Close the question"</button>
  }
}

view MoveForm(question: Summary) {
  var draft = Draft.of(question.topic)

  <form
    class="card"
    edits={edit @draft}
    key={question.id}
    on.submit={await Server.questions.move(question.id, form)}
  >
    <TopicField topic={edit @draft}/>
    <button disabled={@draft.value() == question.topic}>"Move it to this topic"</button>
  </form>
}

view MessageForm(thread: Thread) {
  var draft = Draft<Body>.blank()

  <form
    edits={edit @draft}
    key={thread.summary.id}
    on.submit={
      await Server.questions.say(thread.summary.id, form)
      form.reset()
    }
  >
    <div>
      <label>
        if thread.car.is_mine {
          "Message to the experts"
        } else {
          "Message to {thread.summary.asker}"
        }
        <textarea rows="3" value={edit @draft} required></textarea>
      </label>
    </div>
    <drafts.Autosave name="message"/>
    <button>"Send message"</button>
  </form>
}
