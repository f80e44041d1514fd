// People and printers use millimeters, and the rest of the program uses whole micrometers.

pub type Millimeters = Decimal(3)

pub fn mm(micrometers: Int) -> Text {
  Millimeters.units(micrometers).text().without_trailing_zeros()
}

expect mm(1500) == "1.5" and mm(-20) == "-0.02" and mm(10_000) == "10"
