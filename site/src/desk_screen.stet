// The experts' queue of questions.
import extra/data_table
import widgets/relative_time { RelativeTime }
import widgets/tabs
import ../../src/desk { QueueRow }
import ../../src/state { Status }
import ./layout { Shell }
import ./wording

table tab_label(status: Status) -> Str {
  :waiting => "Waiting for an expert"
  :replied => "With the member"
  :closed  => "Closed"
}

view DeskScreen(edit status: Status = :waiting) at "/desk" in Shell {
  live rows = await Server.desk.queue(@status)
  live columns = [
    data_table.column("question.title", "Question", cell_class: "wrap"),
    data_table.column("question.topic", "Topic", options: wording.topic_options()),
    data_table.column("question.asker", "Asked by", also_shows: ["question.car.model"]),
    data_table.column("question.since", "Since"),
    data_table.column("offer_count", "Answers that fit", hidden: @status is :closed),
  ]

  live table = data_table.table(@rows, row => row.question.id, @columns)

  <title>"The desk"</title>
  <h1>"The desk"</h1>
  <tabs.Tabs
    id="queue"
    aria-label="Questions"
    items={Status.all}
    selected={@status}
    on.select={@status = value}
  >
    view label(choice) { {tab_label(choice)} }
  </tabs.Tabs>
  <tabs.Panel id="queue">
    <data_table.DataTable
      table={@table}
      label="Questions"
      empty="There are no questions here."
      cell={QueueCell}
    />
  </tabs.Panel>
}

view QueueCell(row: QueueRow, field: Text) {
  live question = row.question

  match field {
    "question.title" => <a class="row-link" href="/questions/{@question.id}">{@question.title}</a>
    "question.topic" => "{@question.topic.label}"
    "question.asker" => <span>
      "{@question.asker} " <small class="muted">{wording.car_title(@question.car)}</small>
    </span>
    "question.since" => <RelativeTime at={@question.since} is_past={true}/>
    else => <span class="badge" class.success={row.offer_count > 0}>"{row.offer_count}"</span>
  }
}
