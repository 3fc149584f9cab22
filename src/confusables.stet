// Finds different definitions that look the same and are visible in the same place.
import ./lookalikes { Table }
import ./names { DefinitionId, Names }

// `second` is the later in the file, and a builtin comes before everything.
pub data Pair { first: DefinitionId, second: DefinitionId }

fn are_confusable(names: Names, lookalikes: Table, pair: Pair, scope: Size) -> Bool {
  first = names.definitions[pair.first]
  second = names.definitions[pair.second]
  first.name != second.name
    and names.is_visible(pair.first, scope)
    and names.is_visible(pair.second, scope)
    and lookalikes.shape(first.spelling) == lookalikes.shape(second.spelling)
}

// Returns the pair in the file's order, or none for two builtins, which the author can't rename.
fn in_order(names: Names, one: DefinitionId, other: DefinitionId) -> Pair? {
  match (names.definitions[one].site, names.definitions[other].site) {
    (none, none) => none
    (some(a), some(b)) if a.start < b.start => Pair { first: one, second: other }
    (some(_), _) => Pair { first: other, second: one }
    (none, some(_)) => Pair { first: one, second: other }
  }
}

// A definition is flagged only with another that looks the same, and is visible where it is.
spec fn is_justified(names: Names, lookalikes: Table, pair: Pair) -> Bool {
  names.definitions.get(pair.first) is some(first)
    and names.definitions.get(pair.second) is some(second)
    and first.name != second.name
    and lookalikes.shape(first.spelling) == lookalikes.shape(second.spelling)
    and any each in names.outline.occurrences {
      names.is_visible(pair.first, each.scope) and names.is_visible(pair.second, each.scope)
    }
}

pub fn find(names: Names, lookalikes: Table) -> List<Pair> {
  claim every pair in result { is_justified(names, lookalikes, pair) }

  var names_by_shape = Map<List<Char>, Set<Text>>()
  for each in names.definitions {
    names_by_shape.get_or_insert(lookalikes.shape(each.spelling), Set()).add(each.name)
  }

  // Where two names are both visible, they're also both visible in the nearest scope that defines
  // or declares one of them. So only those scopes are searched.
  var pairs = Set<Pair>()
  for each in names.outline.occurrences {
    invariant every found in pairs { is_justified(names, lookalikes, found) }

    if each.role is :lookup | :update { continue }
    one = names.resolve(each.scope, each.name) else continue
    shape = lookalikes.shape(names.definitions[one].spelling)
    for name in names_by_shape.get(shape) else panic("every definition's shape is listed") {
      invariant every found in pairs { is_justified(names, lookalikes, found) }

      other = names.resolve(each.scope, name) else continue
      pair = in_order(names, one, other) else continue
      if are_confusable(names, lookalikes, pair, each.scope) { pairs.add(pair) }
    }
  }

  pairs.keys()
}
