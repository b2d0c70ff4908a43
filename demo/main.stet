// A chain has refitted seven stores. To judge the refit, it needs untouched stores that looked the
// same beforehand.

import comparable { Feature, Item, Study }

fn store(name: Str, region: Str, sales: F64, area: F64, rivals: F64) -> Item {
  Item { id: name, values: [sales, area, rivals], exact: [region] }
}

fn refitted() -> List<Item> {
  [
    store("Ashford", "south", 61.0, 940.0, 3.0),
    store("Bexley", "south", 54.0, 820.0, 2.0),
    store("Carlisle", "north", 48.0, 760.0, 1.0),
    store("Durham", "north", 66.0, 1010.0, 4.0),
    store("Elgin", "north", 69.0, 1090.0, 4.0),
    store("Flagship", "south", 112.0, 1700.0, 6.0),
    store("Guernsey", "islands", 39.0, 600.0, 0.0),
  ]
}

fn untouched() -> List<Item> {
  [
    store("Hove", "south", 57.0, 880.0, 2.0),
    store("Ilford", "south", 63.0, 990.0, 3.0),
    store("Lewes", "south", 31.0, 450.0, 1.0),
    store("Margate", "south", 36.0, 640.0, 4.0),
    store("Newbury", "south", 78.0, 1150.0, 5.0),
    store("Oldham", "north", 46.0, 720.0, 1.0),
    store("Preston", "north", 64.0, 980.0, 4.0),
    store("Ripon", "north", 27.0, 410.0, 0.0),
    store("Selby", "north", 43.0, 800.0, 3.0),
    store("Thirsk", "north", 24.0, 390.0, 1.0),
  ]
}

fn main() {
  matching = comparable.match_groups(Study {
    features: [
      Feature { name: "weekly sales", limit: 8.0 },
      Feature { name: "floor area", limit: 150.0 },
      Feature { name: "rivals nearby" },
    ],
    exact_fields: ["region"],
    members: refitted(),
    comparisons: untouched(),
  })

  Console.print("{matching}")
}
