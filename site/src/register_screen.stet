// The club's cars.
import fields
import locale
import extra/data_table
import ../../share/serials { Assembly }
import ../../src/account
import ../../src/register { RegisterRow, ShownSerial }
import ./car_pieces { CarName, Serial }
import ./layout { Shell }

// A column sorts by its field, so each number has one that says where it goes.
data Line { row: RegisterRow, chassis: Text, engine: Text, axle: Text }

Line is fields.Fields

view RegisterScreen() at "/club" in Shell {
  live me = await Server.account.me()
  live rows = await Server.register.list()
  live lines = with_sort_keys(@rows)
  live columns = [
    data_table.column("row.car.model", "Car", cell_class: "wrap", also_shows: ["row.car.nickname"]),
    data_table.column("row.car.year", "Year"),
    data_table.column("row.owner", "Owner"),
  ]
    + Assembly.all.map(it => {
      data_table.column(it.name, it.label, searchable: false, also_shows: ["row.{it.name}.text"])
    })

  live table = data_table.table(@lines, line => line.row.id, @columns, default_sort: "row.car.year")

  <title>"The club's cars"</title>
  <header>
    <hgroup>
      <h1>"The club's cars"</h1>
      <p>
        if @me.role is :expert {
          "As an expert you see every car, with its full numbers. Keep them to yourself."
        } else {
          "The cars that their owners have chosen to list. You see full numbers only for your own."
        }
      </p>
    </hgroup>
  </header>
  <data_table.DataTable
    table={@table}
    label="Cars"
    empty="Nobody has listed a car yet."
    cell={RegisterCell}
  />
}

fn with_sort_keys(rows: [RegisterRow]) -> List<Line> {
  var prefixes = List<Text>()
  for row in rows {
    for serial in [row.chassis, row.engine, row.axle] {
      if not prefixes.has(serial.prefix) { prefixes.push(serial.prefix) }
    }
  }

  locale.sort_by(edit prefixes, prefix => prefix)
  rows.map(row => Line {
    row,
    chassis: sort_key(prefixes, row.chassis, row.is_open),
    engine: sort_key(prefixes, row.engine, row.is_open),
    axle: sort_key(prefixes, row.axle, row.is_open),
  })
}

// By prefix and then number, with KE 2••• just before KE 2000. The table puts a blank key last.
fn sort_key(prefixes: [Text], serial: ShownSerial, is_full: Bool) -> Text {
  lowest = serial.lowest else return ""
  place = prefixes.find(serial.prefix) else panic("every row's prefixes are listed")
  "{place.zero_pad(9)} {lowest.zero_pad(9)} {if is_full { 1 } else { 0 }}"
}

view RegisterCell(line: Line, field: Text) {
  live row = line.row

  match field {
    "row.car.model" => <CarName id={@row.id} car={@row.car} is_open={@row.is_open}/>
    "row.car.year" => if @row.car.year is some(year) { "{year}" }
    "row.owner" => "{@row.owner}"
    "chassis" => <Serial text={@row.chassis.text}/>
    "engine" => <Serial text={@row.engine.text}/>
    else => <Serial text={@row.axle.text}/>
  }
}
