// The first screen, with a member's cars and questions, and the form that adds a car.
import editing { Draft }
import icons { Icon }
import router
import ../../src/account
import ../../src/cars { NewCar }
import ../../src/roles { Role }
import ../../src/series
import ../../src/threads
import ./car_fields { DescriptionFields, StampFields }
import ./layout { FormButtons, Shell }
import ./plate { Plate }
import ./question_list { QuestionList }
import ./wording

view Garage() at "/" in Shell {
  live me = await Server.account.me()
  live all_series = await Server.series.list()
  live my_cars = await Server.cars.mine()
  live my_questions = await Server.threads.mine()

  <title>"Your garage"</title>
  <header>
    <h1>"Your garage"</h1>
    <a class="button" class.primary={@my_cars.is_empty()} href="/cars/new">"Add a car"</a>
    if not @my_cars.is_empty() {
      <a class="button primary" href="/questions/new">"Ask a question"</a>
    }
  </header>
  if @all_series.is_empty() { <FirstSteps role={@me.role}/> }
  if @my_cars.is_empty() {
    <div class="empty">
      <Icon name={icons.car_front}/>
      <p>"Begin by adding your car. The experts go by its chassis, engine and axle numbers."</p>
    </div>
  }
  <div class="plates">
    for car in @my_cars {
      <a href="/cars/{car.id}" aria-label={wording.car_title(car.description)}>
        <Plate car={car}/>
      </a>
    }
  </div>
  if not @my_cars.is_empty() {
    <section>
      <h2>"Your questions"</h2>
      if @my_questions.is_empty() { <p class="empty">"You haven't asked anything yet."</p> }
      <QuestionList questions={@my_questions}/>
    </section>
  }
}

// A new club has no number series, and nothing can match until it does.
view FirstSteps(role: Role) {
  <p class="alert">
    <span>
      match role {
        :admin => {
          "To open the desk, " <a href="/people">"invite an expert"</a>
          ", who will list the number series of the club's cars."
        }
        :expert => {
          "To open the desk, " <a href="/series">"list the number series"</a>
          " that were stamped on the club's cars, engines and axles."
        }
        :member => "The experts haven't listed the number series yet. You can record your numbers now, and choose their series later."
      }
    </span>
  </p>
}

view NewCarScreen() at "/cars/new" in Shell {
  live all_series = await Server.series.list()
  var draft = Draft<NewCar>.blank()

  <title>"Add a car"</title>
  <header>
    <hgroup>
      <h1>"Add a car"</h1>
      <p>"Only you and the experts see the full numbers."</p>
    </hgroup>
  </header>
  <form
    class="card long-form"
    edits={edit @draft}
    key={1}
    on.submit={
      id = await Server.cars.add(form)
      router.replace("/cars/{id}")
    }
  >
    <DescriptionFields description={edit @draft.description}/>
    <h2>"What's in the car today"</h2>
    <p class="muted">
      "Read each number off the part itself, since the maker's plate won't know of a later swap. If you aren't sure of one, leave it blank: a guess could bring you the wrong advice."
    </p>
    <StampFields assembly={:chassis} all_series={@all_series} stamp={edit @draft.stamps.chassis}/>
    <StampFields assembly={:engine} all_series={@all_series} stamp={edit @draft.stamps.engine}/>
    <StampFields assembly={:axle} all_series={@all_series} stamp={edit @draft.stamps.axle}/>
    <FormButtons accept="Add this car" on.cancel={router.push("/")}/>
  </form>
}
