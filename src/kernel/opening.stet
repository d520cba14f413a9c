// The first division, which is made before anything is measured, and costs nothing.
import ./demand { Demand }
import ./division { Division }
import ./grouping { groupings }
import ./layout { lay_out }
import ./tariff { free_refills }
import ./terms { Terms }

// The promises are given, and the other ways are spread evenly over as many classes as there can
// be.
pub fn even_division(terms: Terms) -> Division {
  claim result.terms == terms

  unmeasured = List.filled(terms.task_count(), Demand(penalty: 0))
  lay_out(terms, groupings(terms, unmeasured)[0], none, free_refills)
}
