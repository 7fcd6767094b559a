// Gives links to the dump's foreign keys that need them. A key that can't have one is left out
// here, and is named at the end like any other that lacks a link.
import graph
import ./constraints { ForeignKey }
import ./declared
import ./links { Column, Description, Link }
import ./names { TableName }
import ./spellings { Spellings }
import ./survey { Survey }

// The link that a key would need if its parent lost rows. `to` is none if it couldn't have one.
data Wish { from: Column, parent: TableName, to: Column?, cascades: Bool }

// Returns the description with the dump's links after its own.
pub fn complete(take description: Description, survey: Survey, start: TableName) -> Description {
  keys = survey.constraints.foreign_keys()
  spellings = Spellings(survey.tables.keys(), description, start, keys.map(key => key.table))
  wishes = declared.keys_in_use(keys, survey.subtables, description)
    .filter(key => not survey.constraints.misread_tables.has(key.table))
    .filter_map(key => wish_of(key, description, spellings))

  // A column has just one link. Without it, its table may lose nothing, and bring in no others.
  slimmed = description.slimmed_tables(start)
  by_column = needed(wishes, slimmed).group_by(wish => wish.from)
  agreed = by_column.values().filter_map(group => merged(group))
  description.add_from_dump(links_for(needed(agreed, slimmed), description, survey))
  description.respell_nocase((own, column) => {
    own.name == column.name and spellings.may_mean(own.table, column.table)
  })

  description.check_nocase()
  description
}

fn wish_of(key: ForeignKey, description: Description, spellings: Spellings) -> Wish? {
  [name] = key.columns else return none
  if description.links.any(link => declared.has_column(key, link.from)) { return none }
  if description.unchecked.any(column => declared.has_column(key, column)) { return none }
  child = try spellings.choose(key.table)
  if child.is_in_doubt { return none }
  from = Column { table: child.table, name: name.lower_ascii() }
  if not declared.has_column(key, from) { return none }
  parent = try spellings.choose(key.target)
  to = if parent.is_in_doubt { none } else { target_of(key, parent.table, description) }
  Wish { from, parent: parent.table, to, cascades: key.cascades }
}

fn target_of(key: ForeignKey, parent: TableName, description: Description) -> Column? {
  [name] = try key.target_columns else return none
  target = Column { table: parent, name: name.lower_ascii() }

  // The user's optional link could blank it, and that link comes first.
  if description.links.any(link => link.is_optional and link.from == target) {
    none
  } else {
    target
  }
}

// Returns the wishes whose parents lose rows or values, given that each link slims its own table.
fn needed(wishes: [Wish], slimmed: [TableName]) -> List<Wish> {
  by_parent = wishes.filter(wish => wish.to is not none).group_by(wish => wish.parent)
  reached = graph.reachable(slimmed, parent => {
    (by_parent.get(parent) else return []).map(wish => wish.from.table)
  })

  wishes.filter(wish => reached.has(wish.parent))
}

// Returns the one wish that serves all of a column's keys, if there is one.
fn merged(group: [Wish]) -> Wish? {
  first = group[0]
  if first.to is none or group.any(wish => wish.to != first.to) { return none }
  Wish { ..first, cascades: group.any(wish => wish.cascades) }
}

fn links_for(wishes: [Wish], description: Description, survey: Survey) -> List<Link> {
  targets = Set.of(description.links.map(link => link.to) + wishes.filter_map(wish => wish.to))
  wishes.map(wish => {
    is_required = wish.cascades
      or targets.has(wish.from)
      or survey.constraints.not_null.has(wish.from, survey.subtables)

    to = wish.to else panic("a merged wish has a target")
    Link { from: wish.from, to, is_optional: not is_required }
  })
}
