// One answer in the library.
import calls
import widgets/dialog
import ../../src/account
import ../../src/answers { Version }
import ./answer_parts { Byline, HoldsFor }
import ./layout { Shell }

view AnswerScreen(id: Text) at "/answers/{id}" in Shell {
  live me = await Server.account.me()
  live answer = await Server.answers.one(id)
  live writing = @answer.writing

  <title>{@writing.title}</title>
  <header>
    <hgroup>
      <p class="eyebrow">{@writing.topic.label}</p>
      <h1>{@writing.title}</h1>
    </hgroup>
    if @me.role is :expert {
      <WithdrawButton version={@answer.version}/>
      <a class="button" href="/answers/{id}/revise">"Revise"</a>
    }
  </header>
  if @answer.version.is_withdrawn {
    <p class="alert danger">"The experts have withdrawn this answer. Don't follow it."</p>
  }
  <div class="beside">
    <article class="card stack answer">
      <HoldsFor series={@answer.series} range={@writing.range}/>
      <p class="prose">{@writing.body}</p>
      <Byline answer={@answer}/>
    </article>
  </div>
}

view WithdrawButton(version: Version) {
  live decision = calls.deciding_on(version)

  action withdraw() {
    skip if running

    detail = "It won't be offered again, and members who were sent it will see a warning."
    if await dialog.confirm(
      "Withdraw this answer?",
      detail: detail,
      accept: "Withdraw it",
      is_destructive: true,
    ) {
      await Server.answers.set_withdrawn(@decision.seen, true)
    }
  }

  if version.is_withdrawn {
    <button on.click={await Server.answers.set_withdrawn(@decision.seen, false)}>
      "Put it back"
    </button>
  } else {
    <button class="ghost" on.click={withdraw()}>"Withdraw"</button>
  }
}
