// Serial numbers, and the assemblies that carry them.

pub table Assembly | label: Str {
  chassis          | "Chassis"
  engine           | "Engine"
  axle             | "Axle"
}
