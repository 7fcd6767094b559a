// Keeps a value for each spelling of a table's name, and finds those that a name may be without
// going through all the others.
import ./names { TableName }

pub type NameMap<V> { by_bare_name: Map<Text, Map<TableName, V>> }

pub data Entry<V> { name: read TableName, value: read V }

pub fn NameMap.new<V>() -> NameMap<V> { NameMap { by_bare_name: Map() } }

pub fn NameMap.get_or_insert(edit self, name: TableName, take value: V) -> edit V {
  @by_bare_name.get_or_insert(name.bare(), Map()).get_or_insert(name, value)
}

// Returns the entries whose names may be this one, in the order that they were added.
pub fn NameMap.matching(self, name: TableName) -> List<Entry<V>> {
  from self

  var found = List<Entry<V>>()
  for other, value in @by_bare_name.get(name.bare()) else return [] {
    if other.may_be(name) { found.push(Entry { name: other, value }) }
  }

  found
}
