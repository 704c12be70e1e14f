// The forms that change a saved car.
import calls { Seen }
import editing { Draft }
import widgets/dialog { Dialog }
import ../../share/serials { Assembly }
import ../../src/cars { Marking, ShownCar }
import ../../src/series { ListedSeries }
import ../../src/swaps { NewSwap }
import ./car_fields { DescriptionFields, StampFields }
import ./layout { FormButtons, Field }

pub view DescriptionDialog(car: ShownCar, on.close) {
  var draft = Draft.of(car.description)

  <Dialog aria-label="The car's details" on.close={on.close()}>
    <form
      edits={edit @draft}
      key={car.id}
      on.submit={
        await Server.cars.describe(car.id, form)
        on.close()
      }
    >
      <h2>"The car's details"</h2>
      <DescriptionFields description={edit @draft}/>
      <FormButtons accept="Save" on.cancel={on.close()}/>
    </form>
  </Dialog>
}

pub view CorrectionDialog(
  car_id: Text,
  marking: Marking,
  all_series: List<ListedSeries>,
  on.close,
) {
  var draft = Draft.of(marking.stamp)

  <Dialog aria-label="The {marking.assembly.name}'s number" on.close={on.close()}>
    <form
      edits={edit @draft}
      key={marking.assembly.name}
      on.submit={
        await Server.cars.correct(car_id, marking.assembly, form)
        on.close()
      }
    >
      <h2>"The {marking.assembly.name}'s number"</h2>
      if marking.assembly is not :chassis {
        <p class="muted">
          "If you've fitted a different {marking.assembly.name}, record a swap instead."
        </p>
      }
      <StampFields assembly={marking.assembly} all_series={all_series} stamp={edit @draft}/>
      <FormButtons accept="Save" on.cancel={on.close()}/>
    </form>
  </Dialog>
}

pub view SwapDialog(
  car: Seen<ShownCar>,
  assembly: Assembly,
  all_series: List<ListedSeries>,
  on.close,
) {
  var draft = Draft<NewSwap>.blank()

  <Dialog aria-label="Record a swap" on.close={on.close()}>
    <form
      edits={edit @draft}
      key={assembly.name}
      on.submit={
        await Server.swaps.record(car, assembly, form)
        on.close()
      }
    >
      <h2>"Which {assembly.name} is in the car now?"</h2>
      <p class="muted">
        "Advice will go by this one. The old {assembly.name} stays in the car's history."
      </p>
      <StampFields assembly={assembly} all_series={all_series} stamp={edit @draft.fitted}/>
      <Field label="Date of the swap" hint="If you know it." type="date" value={edit @draft.date}/>
      <FormButtons accept="Record the swap" on.cancel={on.close()}/>
    </form>
  </Dialog>
}
