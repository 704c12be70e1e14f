// Where an expert writes a new answer to a question, with the car's numbers and the thread in view.
import calls
import drafts
import editing { Draft }
import router
import widgets/toasts
import ../../share/matching { Scope }
import ../../share/serials { Stamps }
import ../../src/answers { Writing }
import ../../src/cars { ShownCar }
import ../../src/parts
import ../../src/replies
import ../../src/threads
import ./layout { FormButtons, Shell }
import ./plate { Plate }
import ./thread { Timeline }
import ./writing_fields { WritingFields }

view ReplyScreen(id: Text) at "/questions/{id}/answer" in Shell {
  live all_series = await Server.answers.series_to_write_for()
  live all_parts = await Server.parts.list()
  live thread = await Server.threads.one(id)
  live decision = calls.deciding_on(@thread.remark_ids)
  var draft = Draft<Writing>.blank().preset((edit new) => new.topic.set(@thread.summary.topic))

  live chosen = @all_series.first_where(series => series.id == @draft.series_id.text())
  live why_unsendable = match (@chosen, @draft.range.value()) {
    (some(series), some(range)) => why_it_doesnt_fit(
      Scope { assembly: series.assembly, series_id: series.id, range },
      @thread.car,
    )
    else => none
  }

  <title>"Answer {@thread.summary.asker}"</title>
  <header>
    <hgroup>
      <h1>"Answer {@thread.summary.asker}"</h1>
      <p>"It also goes in the library, to be offered for every car in its range."</p>
    </hgroup>
  </header>
  <div class="beside aside-first">
    <form
      class="card"
      edits={edit @draft}
      key={id}
      on.submit={
        if @why_unsendable is none {
          await Server.replies.write_and_send(id, @decision.seen, form) catch e {
            if e.code != "changed_elsewhere" { fail e }
            fail calls.invalid(
              "{@thread.summary.asker} has added to the question since you began, so nothing was sent. Read what they added, and then send again."
            )
          }
        } else {
          await Server.replies.write_unsent(id, form)
          toasts.show("Added to the library, but not sent.")
        }
        router.replace("/questions/{id}")
      }
    >
      <WritingFields all_series={@all_series} all_parts={@all_parts} writing={edit @draft}/>
      if @why_unsendable is some(reason) {
        <p class="alert danger unsendable" role="status">
          "This doesn't fit {@thread.summary.asker}'s car, so it can't be sent. {reason}"
        </p>
      }
      <drafts.Autosave name="answer"/>
      <FormButtons
        accept={
          if @why_unsendable is none { "Send the answer" } else { "Only add it to the library" }
        }
        on.cancel={router.push("/questions/{id}")}
      />
    </form>
    <aside class="stack">
      <Plate car={@thread.car}/>
      <h2>{@thread.summary.title}</h2>
      <Timeline thread={@thread}/>
    </aside>
  </div>
}

fn why_it_doesnt_fit(scope: Scope, car: ShownCar) -> Text? {
  var stamps = Stamps {}
  for marking in car.markings { stamps.set(marking.assembly, marking.stamp) }
  fit = matching.fit(scope, stamps)
  if fit is :fits { none } else { fit.reason(scope.assembly) }
}
