// One answer in the library.
import calls
import widgets/dialog
import ../../src/account
import ../../src/advice
import ../../src/answers { Version }
import ../../src/fitting_cars
import ../../src/overlaps { Overlap }
import ../../src/reviews
import ./advice_list { Verdicts }
import ./answer_pieces { Byline, HoldsFor, PartBadge, RecordBadges }
import ./fitting_car_list { FittingCarList }
import ./layout { Shell }
import ./placement { Placement }
import ./range_chart { RangeChart }
import ./wording

view AnswerScreen(id: Text, edit all_cars: Bool = false) at "/answers/{id}" in Shell {
  live me = await Server.account.me()
  live answer = await Server.answers.one(id)
  live overlapping = await Server.overlaps.of_answer(id)
  live record = await Server.reviews.record_of(id)
  live verdicts = await Server.advice.verdicts(id)
  live fitting = await Server.fitting_cars.of_answer(id, @all_cars)
  live writing = @answer.writing
  live placement = Placement {
    answer_id: id,
    topic: @writing.topic,
    part_id: @writing.part_id,
    series: @answer.series,
    range: @writing.range,
  }

  <title>{@writing.title}</title>
  <header>
    <hgroup>
      <p class="eyebrow">{@writing.topic.label}</p>
      <h1>{@writing.title}</h1>
    </hgroup>
    if @me.role is :expert {
      <WithdrawButton version={@answer.version}/>
      <a class="button" href="/answers/{id}/revise">"Revise"</a>
    }
  </header>
  if @answer.version.is_withdrawn {
    <p class="alert danger">"The experts have withdrawn this answer. Don't follow it."</p>
  }
  <div class="beside">
    <div class="stack roomy">
      <article class="card stack answer">
        <div class="row">
          <PartBadge answer={@answer}/>
          <HoldsFor series={@answer.series} range={@writing.range}/>
          if @record is some(record) { <RecordBadges record={record}/> }
        </div>
        <p class="prose">{@writing.body}</p>
        <Byline answer={@answer}/>
      </article>
      if not @answer.version.is_withdrawn {
        <RangeChart own={@placement}/>
      }
    </div>
    <aside class="stack">
      if not @verdicts.is_empty() {
        <Verdicts verdicts={@verdicts} assembly={@answer.series.assembly}/>
      }
      if not @overlapping.is_empty() {
        <h2>"Overlapping answers"</h2>
        <ul class="list overlaps">
          for overlap in @overlapping key overlap.other.id { <OverlapRow overlap={overlap}/> }
        </ul>
      }
    </aside>
  </div>
  if @fitting is some(found) {
    <FittingCarList
      found={found}
      is_expert={@me.role is :expert}
      on.ask_for_rest={@all_cars = true}
    />
  }
}

view OverlapRow(overlap: Overlap) {
  <li>
    <div>
      <a href="/answers/{overlap.other.id}">{overlap.other.writing.title}</a>
      if overlap.shared is some(shared) {
        " also holds for {wording.range(overlap.other.series, shared)}. "
      } else {
        " holds for {wording.scope(overlap.other)}, and this answer for {wording.scope(overlap.one)}. One car could have both. "
      }
      if overlap.settled is some(settled) {
        <small class="success">"{settled.name} says that both are right."</small>
      } else {
        <small class="warning">"No expert has compared them yet."</small>
      }
    </div>
  </li>
}

view WithdrawButton(version: Version) {
  live decision = calls.deciding_on(version)

  action withdraw() {
    skip if running

    detail = "It won't be offered again, and members who were sent it will be told."
    if await dialog.confirm(
      "Withdraw this answer?",
      detail: detail,
      accept: "Withdraw it",
      is_destructive: true,
    ) {
      await Server.answers.set_withdrawn(@decision.seen, true)
    }
  }

  if version.is_withdrawn {
    <button on.click={await Server.answers.set_withdrawn(@decision.seen, false)}>
      "Put it back"
    </button>
  } else {
    <button class="ghost" on.click={withdraw()}>"Withdraw"</button>
  }
}
