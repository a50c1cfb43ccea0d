// The first visit shows a made-up engine, whose plan has a bit of everything.
import ./head { Cylinder, Layout, Place }
import ./jobs { Shim }
import ./sheets { Limits, Reading, Sheet }
import ./suppliers { Supplier }

pub const example_engine = "2800 DOHC, 1972"

pub fn example_sheet() -> Sheet {
  // Each cylinder's intake, and then its exhaust.
  cylinders = [
    (Reading { gap: "0.17", shim: "2.50" }, Reading { gap: "0.21", shim: "2.60" }),
    (Reading { gap: "0.23", shim: "2.55" }, Reading { gap: "0.27", shim: "2.65" }),
    (Reading { gap: "0.12", shim: "2.45" }, Reading { gap: "0.23", shim: "2.50" }),
    (Reading { gap: "0.18", shim: "2.70", is_worn: true }, Reading { gap: "0.28", shim: "2.35" }),
    (Reading { gap: "0.16", shim: "2.60" }, Reading { gap: "0.17", shim: "2.75" }),
    (Reading { gap: "0.12", shim: "2.80" }, Reading { gap: "0.17", shim: "2.35" }),
  ]
  var readings = Map<Place, Reading>()
  for index, (intake, exhaust) in cylinders {
    cylinder = Cylinder(index + 1)
    readings[Place { cylinder, side: :intake, number: 1 }] = intake
    readings[Place { cylinder, side: :exhaust, number: 1 }] = exhaust
  }

  Sheet {
    engine: example_engine,
    layout: Layout { cylinders: 6 },
    intake: Limits { min: "0.15", max: "0.20" },
    exhaust: Limits { min: "0.25", max: "0.30" },
    readings,
    spares: [
      Shim { thickness: 2300 },
      Shim { thickness: 2400 },
      Shim { thickness: 2650, is_worn: true },
      Shim { thickness: 2850 },
      Shim { thickness: 2900 },
    ],
    supplier: Supplier { thinnest: "2.20", thickest: "3.05", sold_out: [2200, 2250, 2400, 2550] },
  }
}
