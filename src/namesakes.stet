// A dump can create several tables of one name, as under two search paths, and fill just one of
// them. This tells that one's foreign keys from the others'.
import ./constraints { ForeignKey }
import ./names { TableName }
import ./schema { Creation, Declarations }

// A table is known by the number of its CREATE TABLE. That's none if the dump doesn't show which.
pub type Namesakes {
  place: List<u8> = [],  // The last statement that chose a database or a schema.
  create_count: Int = 0,
  created: Map<(TableName, List<u8>), Int> = Map(),  // What each name means in each place.
  filled: Map<TableName, Int?> = Map(),
  keys: Set<(ForeignKey, Int?)> = Set(),
}

pub fn Namesakes.new() -> Namesakes { Namesakes {} }

// Notes a statement's move, its CREATE TABLE and its foreign keys.
pub fn Namesakes.note(edit self, found: Declarations) {
  if found.new_place is some(place) { @place = place }
  created = found.creation.map(creation => @create(creation))
  for constraint in found.constraints {
    if constraint is :foreign_key(key) { @keys.put((key, created else @meaning(key.table))) }
  }
}

fn Namesakes.create(edit self, creation: Creation) -> Int {
  @create_count += 1
  is_ignored = creation.has_if_not_exists and @meaning(creation.table) is not none
  if not is_ignored { @created[(creation.table, @place)] = @create_count }
  @create_count
}

pub fn Namesakes.note_first_insert(edit self, name: TableName) { @filled[name] = @meaning(name) }

// Returns the keys in the dump's order, but for those that are only on an empty namesake.
pub fn Namesakes.keys_of_filled(self) -> List<ForeignKey> {
  @keys.filter_map(((key, _)) => if @is_on_another(key) { none } else { key })
}

// Whether it's only declared on other tables than the one that has the rows.
fn Namesakes.is_on_another(self, key: ForeignKey) -> Bool {
  some(some(filled)) = @filled.get(key.table) else return false
  not (@keys.has((key, filled)) or @keys.has((key, none)))
}

fn Namesakes.meaning(self, name: TableName) -> Int? { @created.get((name, @place)) }
