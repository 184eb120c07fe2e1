// Reads the orders and aims out of a printed report, and follows them as its reader would.
import ../model { Example, Totals, number }

// What a report tells its reader to do.
pub data Advice { orders: List<List<Int>> = [], aims: List<Int> = [] }

pub fn advice_in(report: Str) -> Advice {
  var advice = Advice {}
  for line in report.lines() {
    match line.words().list() {
      ["record", _, "size", _, _, _, "aim", aim, ..] => {
        advice.aims.push(number(aim))
        advice.orders.push([])
      }
      [offset, _, _, _, _, _, name, ..] if name.starts_with("f") and offset != "offset" => {
        advice.orders[advice.orders.size - 1].push(number(name[1..].cut('[').0))
      }
      else => {}
    }
  }

  advice
}

// The totals that a report's orders and aims really come to.
pub fn totals_in(example: Example, report: Str) -> Totals {
  advice = advice_in(report)
  example.totals(example.build_all(advice.orders), advice.aims)
}

// The firmware once a report's orders and aims are in its source. It mustn't have holds.
pub fn applied(take example: Example, report: Str) -> Example {
  advice = advice_in(report)
  for edit site in example.sites {
    var id = site.pointer, path = ""
    for step in site.path[1..].split('.') {
      (name, some(index)) = step.cut('[') else panic("each step has an index")
      at = number(name[1..])
      path.add(".f{advice.orders[id].find(at) else panic("it's in the order")}[{index}")
      id = example.structs[id].parts[at].inner else break
    }

    site.path = path
  }

  for id, edit struct in example.structs {
    struct.parts = advice.orders[id].map(at => struct.parts[at])
    struct.aim = advice.aims[id]
  }

  example
}
