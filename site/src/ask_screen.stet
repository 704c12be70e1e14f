// Where a member asks a question.
import drafts
import editing { Draft }
import router
import ../../share/topics { Topic }
import ../../src/advice
import ../../src/cars { ShownCar }
import ../../src/questions { NewQuestion }
import ./advice_list { AdviceList }
import ./layout { Field, FormButtons, Shell }
import ./plate { Plate }
import ./wording
import ./writing_fields { TopicField }

view AskScreen(car: Text = "") at "/questions/new" in Shell {
  live my_cars = await Server.cars.mine()

  <title>"Ask the experts"</title>
  <header>
    <hgroup>
      <h1>"Ask the experts"</h1>
      <p>"Only you and the experts see your question."</p>
    </hgroup>
  </header>
  if (@my_cars.first_where(it => it.id == car) else @my_cars.first()) is some(suggested) {
    <AskForm my_cars={@my_cars} suggested_id={suggested.id}/>
  } else {
    <div class="empty">
      <p>"The experts need your car's numbers before they can advise you."</p>
      <a class="button primary" href="/cars/new">"Add a car"</a>
    </div>
  }
}

view AskForm(my_cars: List<ShownCar>, suggested_id: Text) {
  var draft = Draft<NewQuestion>.blank().preset((edit new) => new.car_id.set(suggested_id))
  live chosen = my_cars.first_where(car => car.id == @draft.car_id.text())

  <div class="beside">
    <form
      class="card"
      edits={edit @draft}
      key={1}
      on.submit={
        id = await Server.questions.ask(form)
        router.replace("/questions/{id}")
      }
    >
      <div class="fields">
        <label>
          "Car"
          <select value={edit @draft.car_id}>
            for car in my_cars {
              <option value={car.id}>{wording.car_with_nickname(car.description)}</option>
            }
          </select>
        </label>
        <TopicField topic={edit @draft.topic}/>
      </div>
      <Field
        label="Your question"
        placeholder="What should the points gap be?"
        value={edit @draft.title}
        required
      />
      <div>
        <label>
          "Details"
          <textarea
            rows="7"
            placeholder="What happens, and what have you tried?"
            value={edit @draft.details}
            required
          ></textarea>
        </label>
      </div>
      <drafts.Autosave name="question"/>
      <FormButtons accept="Ask" on.cancel={router.push("/")}/>
    </form>
    if @chosen is some(car) {
      <aside class="stack">
        <Plate car={car}/>
        <p class="muted">
          "The answer will go by these numbers. "
          <a href="/cars/{car.id}">"Update them"</a> " if anything has been swapped."
        </p>
        if @draft.topic.value() is some(topic) { <AlreadyAnswered car_id={car.id} topic={topic}/> }
      </aside>
    }
  </div>
}

view AlreadyAnswered(car_id: Text, topic: Topic) {
  live found = Server.advice.for_car(car_id, topic)

  if @found is some(found) {
    if not found.fitting.is_empty() { <h2>"These already fit your car"</h2> }
    <AdviceList found={found}/>
  }
}
