// The pieces from which a car is drawn, in any list of the club's cars.
import ../../src/state { Description }

pub view CarName(id: Str, car: Description, is_open: Bool) {
  <span>
    if is_open {
      <a class="row-link" href="/cars/{id}">{car.model}</a>
    } else {
      "{car.model}"
    }
    if not car.nickname.is_blank() { <span class="muted">" “{car.nickname}”"</span> }
    if not car.is_listed { " " <span class="badge">"Not listed"</span> }
  </span>
}

pub view Serial(text: Str) {
  if text.is_empty() {
    <span class="muted">"Unknown"</span>
  } else {
    <span class="serial">{text}</span>
  }
}
