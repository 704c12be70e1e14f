// The club's cars.
import extra/data_table
import ../../src/account
import ../../src/register { RegisterRow }
import ../../src/state { Description }
import ./layout { Shell }

view RegisterScreen() at "/club" in Shell {
  live me = await Server.account.me()
  live rows = await Server.register.list()
  live columns = [
    data_table.column("car.model", "Car", cell_class: "wrap", also_shows: ["car.nickname"]),
    data_table.column("car.year", "Year"),
    data_table.column("owner", "Owner"),
    data_table.column("chassis", "Chassis"),
    data_table.column("engine", "Engine"),
    data_table.column("axle", "Axle"),
  ]

  live table = data_table.table(@rows, row => row.id, @columns, default_sort: "car.year")

  <title>"The club's cars"</title>
  <header>
    <hgroup>
      <h1>"The club's cars"</h1>
      <p>
        if @me.role is :expert {
          "As an expert you see every car, with its full numbers. Keep them to yourself."
        } else {
          "The cars that their owners have chosen to list. You see full numbers only for your own."
        }
      </p>
    </hgroup>
  </header>
  <data_table.DataTable
    table={@table}
    label="Cars"
    empty="Nobody has listed a car yet."
    cell={RegisterCell}
  />
}

view RegisterCell(row: RegisterRow, field: Text) {
  match field {
    "car.model" => <CarName id={row.id} car={row.car} is_open={row.is_open}/>
    "car.year" => if row.car.year is some(year) { "{year}" }
    "owner" => "{row.owner}"
    "chassis" => <Serial text={row.chassis}/>
    "engine" => <Serial text={row.engine}/>
    else => <Serial text={row.axle}/>
  }
}

pub view CarName(id: Str, car: Description, is_open: Bool) {
  <span>
    if is_open {
      <a class="row-link" href="/cars/{id}">{car.model}</a>
    } else {
      "{car.model}"
    }
    if not car.nickname.is_blank() { <span class="muted">" “{car.nickname}”"</span> }
    if not car.is_listed { " " <span class="badge">"Not listed"</span> }
  </span>
}

pub view Serial(text: Str) {
  if text.is_empty() {
    <span class="muted">"Unknown"</span>
  } else {
    <span class="serial">{text}</span>
  }
}
