// Finds different definitions that look the same and are visible in the same place.
import ./lookalikes { Table }
import ./names { DefinitionId, Names }
import ./scoping { is_private }

// `second` is the later in the file, and a builtin comes before everything.
pub data Pair { first: DefinitionId, second: DefinitionId }

fn are_confusable(names: Names, lookalikes: Table, pair: Pair, scope: Size) -> Bool {
  first = names.definitions[pair.first]
  second = names.definitions[pair.second]
  first.name != second.name
    and names.is_visible(pair.first, scope)
    and names.is_visible(pair.second, scope)
    and lookalikes.shape(first.spelling) == lookalikes.shape(second.spelling)
}

// Returns the pair in the file's order, or none for two builtins, which the author can't rename.
fn in_order(names: Names, one: DefinitionId, other: DefinitionId) -> Pair? {
  match (names.definitions[one].site, names.definitions[other].site) {
    (none, none) => none
    (some(a), some(b)) if a.start < b.start => Pair { first: one, second: other }
    (some(_), _) => Pair { first: other, second: one }
    (none, some(_)) => Pair { first: one, second: other }
  }
}

// A definition is flagged only with another that looks the same, and is visible where it is.
spec fn is_justified(names: Names, lookalikes: Table, pair: Pair) -> Bool {
  names.definitions.get(pair.first) is some(first)
    and names.definitions.get(pair.second) is some(second)
    and first.name != second.name
    and lookalikes.shape(first.spelling) == lookalikes.shape(second.spelling)
    and any scope in 0..names.outline.scopes.size {
      names.is_visible(pair.first, scope) and names.is_visible(pair.second, scope)
    }
}

// The names of a file's definitions, by how they look.
type NamesByShape = Map<List<Char>, Set<Text>>

// A definition, and a scope in which to look for its lookalikes.
data Search { id: DefinitionId, scope: Size }

// Where two names are both visible, they're also both visible in the nearest scope that owns one of
// them or declares it global. So only those scopes are searched. That isn't so for a private name,
// which is another name in each class, so one that has a lookalike is searched for everywhere.
fn searches(names: Names, lookalikes: Table, by_shape: NamesByShape) -> List<Search> {
  var found = List<Search>(), private_twins = Set<Text>()
  for id, each in names.definitions {
    if each.site is some(site) { found.push(Search { id, scope: site.home }) }
    if is_private(each.name) and by_shape[lookalikes.shape(each.spelling)].size > 1 {
      private_twins.add(each.name)
    }
  }

  for scope, each in names.outline.scopes {
    for name in each.globals + private_twins.keys() {
      if names.resolve(scope, name) is some(id) { found.push(Search { id, scope }) }
    }
  }

  found
}

pub fn find(names: Names, lookalikes: Table) -> List<Pair> {
  claim every pair in result { is_justified(names, lookalikes, pair) }

  var by_shape = NamesByShape()
  for each in names.definitions {
    by_shape.get_or_insert(lookalikes.shape(each.spelling), Set()).add(each.name)
  }

  var pairs = Set<Pair>()
  for search in searches(names, lookalikes, by_shape) {
    invariant every found in pairs { is_justified(names, lookalikes, found) }

    for name in by_shape[lookalikes.shape(names.definitions[search.id].spelling)] {
      invariant every found in pairs { is_justified(names, lookalikes, found) }

      other = names.resolve(search.scope, name) else continue
      pair = in_order(names, search.id, other) else continue
      if are_confusable(names, lookalikes, pair, search.scope) { pairs.add(pair) }
    }
  }

  pairs.keys()
}
