import /src/geometry { Coordinate, Point }
import /src/sections { Standard }
import /src/settlement
import /src/survey { Plot }
import /src/village { Owner, Village }

fn field(owner: Str, west: Coordinate, east: Coordinate) -> Plot {
  corners = [(west, 0), (east, 0), (east, 100), (west, 100)]
  Plot { owner, outline: corners.map(((x, y)) => Point { x, y: Coordinate(y) }) }
}

fn main() {
  village = Village {
    standards: [Standard { name: "wire", price: 10 }, Standard { name: "rail", price: 25 }],
    owners: [
      Owner { name: "Ann", requires: "wire" },
      Owner { name: "Bob", requires: "wire", wants: "rail" },
    ],
    plots: [field("Ann", 0, 50), field("Bob", 50, 90)],
  }

  for statement in settlement.settle(village).statements() {
    length = statement.stretches.sum(stretch => stretch.length)
    Console.print("{statement.owner}: {length} m for {statement.contribution}")
  }
}
