// The club's cars that one answer fits.
import ../../src/fitting_cars { FittingCars }
import ./car_pieces { CarName, Serial }

pub view FittingCarList(found: FittingCars, is_expert: Bool, on.ask_for_rest) {
  <section class="stack fitting-cars">
    <h2>"Club cars that this fits ({found.count.with_commas()})"</h2>
    if found.count == 0 {
      <p class="empty">"None of the club's cars is known to fit."</p>
    } else {
      <ul class="list">
        for row in found.rows {
          <li>
            <div>
              <span>
                if row.car.year is some(year) { "{year} " }
                <CarName id={row.id} car={row.car} is_open={row.is_open}/>
              </span>
              <small>{row.owner}</small>
            </div>
            <Serial text={row.serial}/>
          </li>
        }
      </ul>
    }
    if found.count > found.rows.size {
      <div class="row">
        <button on.click={on.ask_for_rest()}>
          "Show the other {(found.count - found.rows.size).with_commas()}"
        </button>
      </div>
    }
    if not is_expert {
      <p class="muted">
        "Another member's car is only here if the answer fits it whatever its hidden digits are."
      </p>
    }
  </section>
}
