// One entry of a regression table, and the verdict on it.
import ./facts { Fact, Quantity, is_result }
import ./figure { Figure }
import ./linear { Point }

pub table Column | quantity: Quantity | label: Str {
  estimate       | :estimate          | "estimate"
  error          | :error             | "standard error"
  ratio          | :ratio             | "ratio"
  absolute_ratio | :absolute_ratio    | "absolute ratio"
  lower          | :lower             | "lower limit"
  upper          | :upper             | "upper limit"
}

pub data Entry { figures: Map<Column, Figure> }

// Whether these unrounded values could have been printed as this entry.
pub spec fn Entry.can_come_from(self, point: Point) -> Bool {
  is_result(point)
    and every column, figure in @figures { figure.can_come_from(column.quantity.at(point)) }
}

pub fn Entry.is_possible(self) -> Bool {
  // An entry is called impossible only when no unrounded values could produce it.
  claim if not result {
    every point: Point { not @can_come_from(point) }
  }

  // An entry passes only when some do.
  claim if result {
    any point: Point { @can_come_from(point) }
  }

  facts.find_values(@facts()) is not none
}

pub fn Entry.facts(self) -> List<Fact> {
  claim every point: Point { facts.all_fit(result, point) == @can_come_from(point) }

  @figures.map((column, figure) => Fact { quantity: column.quantity, range: figure.range() })
}
