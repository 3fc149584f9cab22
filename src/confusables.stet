// Finds different definitions that look the same and are visible in the same place.
import ./lookalikes { Table }
import ./names { DefinitionId, Names }

// `second` is the later in the file, and a builtin comes before everything.
pub data Pair { first: DefinitionId, second: DefinitionId }

pub fn are_confusable(names: Names, lookalikes: Table, pair: Pair, scope: Size) -> Bool {
  first = names.definitions[pair.first]
  second = names.definitions[pair.second]
  first.name != second.name
    and names.is_visible(pair.first, scope)
    and names.is_visible(pair.second, scope)
    and lookalikes.shape(first.spelling) == lookalikes.shape(second.spelling)
}

// Returns the pair in the file's order, or none for two builtins, which the author can't rename.
fn in_order(names: Names, one: DefinitionId, other: DefinitionId) -> Pair? {
  match (names.definitions[one].site, names.definitions[other].site) {
    (none, none) => none
    (some(a), some(b)) if a.start < b.start => Pair { first: one, second: other }
    (some(_), _) => Pair { first: other, second: one }
    (none, some(_)) => Pair { first: one, second: other }
  }
}

pub fn find(names: Names, lookalikes: Table) -> List<Pair> {
  var names_by_shape = Map<List<Char>, Set<Text>>()
  for each in names.definitions {
    names_by_shape.get_or_insert(lookalikes.shape(each.spelling), Set()).add(each.name)
  }

  // Where two names are both visible, they're also both visible in the nearest scope that defines
  // or declares one of them. So only those scopes are searched.
  var pairs = Set<Pair>()
  for each in names.outline.occurrences {
    if each.role is :lookup | :update { continue }
    one = names.resolve(each.scope, each.name) else continue
    shape = lookalikes.shape(names.definitions[one].spelling)
    for name in names_by_shape.get(shape) else panic("every definition's shape is listed") {
      other = names.resolve(each.scope, name) else continue
      pair = in_order(names, one, other) else continue
      if are_confusable(names, lookalikes, pair, each.scope) { pairs.add(pair) }
    }
  }

  pairs.keys()
}
