// What a question or an answer is about.

pub table Topic | label: Str {
  ignition      | "Ignition"
  fuel          | "Fuel system"
  engine        | "Engine internals"
  cooling       | "Cooling"
  gearbox       | "Clutch and gearbox"
  final_drive   | "Final drive"
  brakes        | "Brakes"
  steering      | "Steering and springs"
  wheels        | "Wheels and hubs"
  electrics     | "Electrics"
  body          | "Body and trim"
}
