// One car, as its owner or an expert sees it.
import calls
import icons { Icon }
import router
import widgets/dialog
import widgets/menus { Menu, MenuItem }
import ../../src/advice
import ../../src/cars { ShownCar }
import ../../src/series
import ./advice_list { AdviceList }
import ./assembly_row { AssemblyRow }
import ./car_dialogs { DescriptionDialog }
import ./layout { Shell }
import ./plate { Plate }
import ./wording

view CarScreen(id: Text) at "/cars/{id}" in Shell {
  live car = await Server.cars.one(id)
  live all_series = await Server.series.list()
  live found = await Server.advice.for_car(id, none)

  <title>{wording.car_title(@car.description)}</title>
  <header>
    <hgroup>
      <h1>{wording.car_title(@car.description)}</h1>
      <p>
        if @car.is_mine {
          "Only you and the experts see this page."
        } else {
          "This is {@car.owner}'s car. Keep its numbers to yourself."
        }
      </p>
    </hgroup>
    if @car.is_mine {
      <a class="button primary" href="/questions/new?car={id}">"Ask about this car"</a>
      <CarMenu car={@car}/>
    }
  </header>
  <div class="beside aside-first">
    <div class="stack roomy">
      <ul class="list assemblies">
        for marking in @car.markings {
          <AssemblyRow car={@car} marking={marking} all_series={@all_series}/>
        }
      </ul>
      <section class="stack">
        <h2>"Answers that fit this car"</h2>
        if @found.fitting.is_empty() {
          <p class="empty">"The library has none for these numbers yet."</p>
        }
        <AdviceList found={@found}/>
      </section>
    </div>
    <aside><Plate car={@car}/></aside>
  </div>
}

view CarMenu(car: ShownCar) {
  live decision = calls.deciding_on(car)
  var is_editing = false

  action remove() {
    skip if running

    detail = "Its numbers and your questions about it will be deleted for good."
    if await dialog.confirm(
      "Remove this car?",
      detail: detail,
      accept: "Remove",
      is_destructive: true,
    ) {
      await Server.cars.remove(@decision.seen)
      router.replace("/")
    }
  }

  <Menu class="icon" aria-label="More for this car">
    view label() { <Icon name={icons.ellipsis}/> }
    <MenuItem on.click={@is_editing = true}>"Edit its details"</MenuItem>
    <MenuItem on.click={remove()}>"Remove this car"</MenuItem>
  </Menu>
  if @is_editing {
    <DescriptionDialog car={car} on.close={@is_editing = false}/>
  }
}
