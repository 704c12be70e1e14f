// A car's numbers, drawn as the maker's plate on its bulkhead.
import ../../src/cars { ShownCar }
import ./wording

pub view Plate(car: ShownCar) {
  <div class="plate">
    <p class="maker">{wording.car_title(car.description)}</p>
    if not car.description.nickname.is_blank() {
      <p class="nickname">"“{car.description.nickname}”"</p>
    }
    <dl>
      for marking in car.markings {
        <dt>
          {marking.assembly.label}
          if car.swaps.any(swap => swap.removed.assembly == marking.assembly) {
            <em>" swapped"</em>
          }
          <small>{marking.series?.name else "Series unknown"}</small>
        </dt>
        <dd class.unknown={not marking.stamp.is_known()}>{wording.serial(marking)}</dd>
      }
    </dl>
  </div>
}
