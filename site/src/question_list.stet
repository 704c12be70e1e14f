// A member's questions, as a list.
import widgets/relative_time { RelativeTime }
import ../../src/state { Status }
import ../../src/threads { Summary }
import ./wording

pub view QuestionList(questions: List<Summary>) {
  <ul class="list questions">
    for question in questions {
      <li>
        <div>
          <a href="/questions/{question.id}">{question.title}</a>
          <small>
            "{question.topic.label} · {wording.car_title(question.car)} · "
            <RelativeTime at={question.since} is_past={true}/>
          </small>
        </div>
        <StatusBadge status={question.status}/>
      </li>
    }
  </ul>
}

pub view StatusBadge(status: Status) {
  match status {
    :waiting => <span class="badge warning">"Waiting for an expert"</span>
    :replied => <span class="badge success">"An expert has replied"</span>
    :closed => <span class="badge">"Closed"</span>
  }
}
