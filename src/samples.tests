// A small village for tests to start from.
import ./drawing { plot, rectangle }
import ./sections { Standard }
import ./village { Owner, Village }

pub const wire = Standard { name: "wire", price: 10 }
pub const rail = Standard { name: "rail", price: 25 }
pub const stone = Standard { name: "stone", price: 80 }

// Ann, Bob and Cy are in a row from west to east, with boundaries of 100 m at x = 50 and x = 100.
pub fn row_of_three() -> Village {
  Village {
    standards: [wire, rail, stone],
    owners: [
      Owner { name: "Ann", requires: "wire" },
      Owner { name: "Bob", requires: "wire" },
      Owner { name: "Cy", requires: "wire" },
    ],
    plots: [
      plot("Ann", rectangle(0, 0, 50, 100)),
      plot("Bob", rectangle(50, 0, 100, 100)),
      plot("Cy", rectangle(100, 0, 150, 100)),
    ],
  }
}
