// All that has been said and done about a question, oldest first.
import avatar { Avatar }
import widgets/relative_time { RelativeTime }
import ../../src/answers { Signature }
import ../../src/threads { Entry, Thread }
import ./sent_card { SentCard }

pub view Timeline(thread: Thread) {
  <ol class="timeline">
    <Post signed={Signature { name: thread.summary.asker, at: thread.asked_at }} verb="asked">
      <p class="prose">{thread.details}</p>
    </Post>
    for entry in thread.entries { <EntryRow thread={thread} entry={entry}/> }
  </ol>
}

view EntryRow(thread: Thread, entry: Entry) {
  match entry.content {
    :message(text) => <Post
      signed={entry.signed}
      verb={if entry.is_askers { "added" } else { "replied" }}
    >
      <p class="prose">{text}</p>
    </Post>
    :answer(sent) => <Post signed={entry.signed} verb="sent an answer">
      <SentCard thread={thread} sent={sent}/>
    </Post>
    :misfit(title, reason) => <Post signed={entry.signed} verb="reported that “{title}” didn't fit">
      <p class="prose">{reason}</p>
    </Post>
    :renumbered(assembly) => <Post
      signed={entry.signed}
      verb="changed the {assembly.name}'s number"
    />
    :moved(topic) => <Post signed={entry.signed} verb="moved the question to {topic.label}"/>
    :closed => <Post signed={entry.signed} verb="closed the question"/>
    :reopened => <Post signed={entry.signed} verb="reopened the question"/>
  }
}

view Post(signed: Signature, verb: Str, children: view()) {
  <li>
    <Avatar name={signed.name}/>
    <div class="stack">
      <p class="who">
        <span class="deed"><strong>{signed.name}</strong> " {verb}"</span>
        <RelativeTime class="muted" at={signed.at} is_past={true}/>
      </p>
      children()
    </div>
  </li>
}
