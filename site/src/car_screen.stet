// One car, as its owner or an expert sees it.
import calls
import icons { Icon }
import router
import widgets/dialog
import widgets/menus { Menu, MenuItem }
import ../../src/cars { Marking, ShownCar }
import ../../src/series { ListedSeries }
import ./car_dialogs { CorrectionDialog, DescriptionDialog }
import ./layout { Shell }
import ./plate { Plate }
import ./wording

view CarScreen(id: Text) at "/cars/{id}" in Shell {
  live car = await Server.cars.one(id)
  live all_series = await Server.series.list()

  <title>{wording.car_title(@car.description)}</title>
  <header>
    <hgroup>
      <h1>{wording.car_title(@car.description)}</h1>
      <p>
        if @car.is_mine {
          "Only you and the experts see this page."
        } else {
          "This is {@car.owner}'s car. Keep its numbers to yourself."
        }
      </p>
    </hgroup>
    if @car.is_mine { <CarMenu car={@car}/> }
  </header>
  <div class="beside">
    <ul class="list assemblies">
      for marking in @car.markings {
        <AssemblyRow car={@car} marking={marking} all_series={@all_series}/>
      }
    </ul>
    <aside><Plate car={@car}/></aside>
  </div>
}

view CarMenu(car: ShownCar) {
  live decision = calls.deciding_on(car.description)
  var is_editing = false

  action remove() {
    skip if running

    detail = "Its numbers and your questions about it will be deleted for good."
    if await dialog.confirm(
      "Remove this car?",
      detail: detail,
      accept: "Remove",
      is_destructive: true,
    ) {
      await Server.cars.remove(car.id, @decision.seen)
      router.replace("/")
    }
  }

  <Menu class="icon" aria-label="More for this car">
    view label() { <Icon name={icons.ellipsis}/> }
    <MenuItem on.click={@is_editing = true}>"Edit its details"</MenuItem>
    <MenuItem on.click={remove()}>"Remove this car"</MenuItem>
  </Menu>
  if @is_editing {
    <DescriptionDialog car={car} on.close={@is_editing = false}/>
  }
}

view AssemblyRow(car: ShownCar, marking: Marking, all_series: List<ListedSeries>) {
  live name = marking.assembly.name
  var is_correcting = false

  <li>
    <div>
      <strong>
        "{marking.assembly.label} " <span class="serial">{wording.serial(marking)}</span>
      </strong>
      if not marking.stamp.note.is_blank() { <small>{marking.stamp.note}</small> }
      if not marking.stamp.is_known() {
        <small class="warning">
          "No {@name} advice can match until its series and number are known."
        </small>
      }
    </div>
    if car.is_mine {
      verb = if marking.stamp.is_known() { "Correct" } else { "Fill in" }
      <button class="small" aria-label="{verb} the {@name} number" on.click={@is_correcting = true}>
        {verb}
      </button>
    }
    if @is_correcting {
      <CorrectionDialog
        car_id={car.id}
        marking={marking}
        all_series={all_series}
        on.close={@is_correcting = false}
      />
    }
  </li>
}
