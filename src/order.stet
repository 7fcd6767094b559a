// Finds an order in which tables can be decided, whatever their order in the dump. An optional link
// never drops a row, so only the required ones count.
import graph
import ./links { Link }
import ./names { TableName }

// In each of these groups, every table requires the others.
pub data Circles { groups: List<List<TableName>> }

// Returns the tables that another one refers to, each after those that it requires.
pub fn parents_in_order(links: [Link]) -> List<TableName> {
  between = links.filter(link => link.from.table != link.to.table)
  parents = Set.of(between.map(link => link.to.table))
  needs = between
    .filter(link => not link.is_optional and parents.has(link.from.table))
    .map(link => (link.from.table, link.to.table))

  groups = graph.strongly_connected_components(parents.keys(), needs)
  circles = groups.filter(group => group.size > 1)
  if not circles.is_empty() { fail Circles { groups: circles } }
  groups.map(group => group[0])
}
