// The forms that change a saved car.
import editing { Draft }
import widgets/dialog { Dialog }
import ../../src/cars { Marking, ShownCar }
import ../../src/series { ListedSeries }
import ./car_fields { DescriptionFields, StampFields }
import ./layout { DialogButtons }

pub view DescriptionDialog(car: ShownCar, on.close) {
  var draft = Draft.of(car.description)

  <Dialog aria-label="The car's details" on.close={on.close()}>
    <form
      edits={edit @draft}
      key={car.id}
      on.submit={
        await Server.cars.describe(car.id, form)
        on.close()
      }
    >
      <h2>"The car's details"</h2>
      <DescriptionFields description={edit @draft}/>
      <DialogButtons accept="Save" on.cancel={on.close()}/>
    </form>
  </Dialog>
}

pub view CorrectionDialog(
  car_id: Text,
  marking: Marking,
  all_series: List<ListedSeries>,
  on.close,
) {
  var draft = Draft.of(marking.stamp)

  <Dialog aria-label="The {marking.assembly.name}'s number" on.close={on.close()}>
    <form
      edits={edit @draft}
      key={marking.assembly.name}
      on.submit={
        await Server.cars.correct(car_id, marking.assembly, form)
        on.close()
      }
    >
      <h2>"The {marking.assembly.name}'s number"</h2>
      <StampFields assembly={marking.assembly} all_series={all_series} stamp={edit @draft}/>
      <DialogButtons accept="Save" on.cancel={on.close()}/>
    </form>
  </Dialog>
}
