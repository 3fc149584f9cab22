// Finds different definitions that look the same and are visible in the same place.
part proofs/confusables

import ./lookalikes { Table }
import ./names { DefinitionId, Names }
import ./scoping { is_private, search_end, searches_meet }

// `second` is the later in the file, and a builtin comes before everything.
pub data Pair { first: DefinitionId, second: DefinitionId }

// Are these different names, and both visible in `scope`? At most one may be a builtin.
spec fn meet(names: Names, one: Int, other: Int, scope: Int) -> Bool {
  names.definitions.get(one) is some(first)
    and names.definitions.get(other) is some(second)
    and (first.site is not none or second.site is not none)
    and first.name != second.name
    and names.sees(scope, one)
    and names.sees(scope, other)
}

spec fn ever_meet(names: Names, pair: Pair) -> Bool {
  any scope in 0..names.outline.scopes.size { meet(names, pair.first, pair.second, scope) }
}

spec fn has_pair(pairs: [Pair], one: DefinitionId, other: DefinitionId) -> Bool {
  pairs.has(Pair { first: one, second: other }) or pairs.has(Pair { first: other, second: one })
}

pub fn find(names: Names, lookalikes: Table) -> List<Pair> {
  // A definition is flagged only with another that looks the same, and is visible where it is.
  claim every pair in result {
    ever_meet(names, pair)
      and lookalikes.shape(names.definitions[pair.first].spelling)
        == lookalikes.shape(names.definitions[pair.second].spelling)
  }

  // Every two that look the same, and are visible together in any scope, are flagged.
  claim every scope in 0..names.outline.scopes.size {
    every one, first in names.definitions {
      every other, second in names.definitions {
        if meet(names, one, other, scope)
            and lookalikes.shape(first.spelling) == lookalikes.shape(second.spelling) {
          has_pair(result, one, other)
        }
      }
    }
  }

  find_by_shapes(names, names.definitions.map(each => lookalikes.shape(each.spelling)))
}

// Below, `shapes` has the shape of each definition.
type Shape = List<Char>

fn find_by_shapes(names: Names, shapes: [Shape]) -> List<Pair> {
  proved require shapes.size == names.definitions.size
  claim every pair in result { is_justified(names, shapes, pair) }
  claim has_every_pair(result, names, shapes)

  by_shape = names_by_shape(names, shapes)
  twins = private_twins(names, shapes, by_shape)
  planned = searches(names, twins)
  var pairs = List<Pair>()
  for at, search in planned {
    invariant every pair in pairs { is_justified(names, shapes, pair) }
    invariant every done in planned[..at] { answers(pairs, names, shapes, done) }

    pairs += pairs_at(names, shapes, by_shape, search)
  }

  distinct = without_repeats(pairs)
  proof nothing_is_missed(names, shapes, twins, planned, distinct)
  distinct
}

fn without_repeats(pairs: [Pair]) -> List<Pair> {
  claim every pair: Pair { result.has(pair) == pairs.has(pair) }

  Set.of(pairs).keys()
}

type NamesByShape = Map<Shape, Set<Text>>

fn names_by_shape(names: Names, shapes: [Shape]) -> NamesByShape {
  proved require shapes.size == names.definitions.size
  claim lists(result, names, shapes)

  var by_shape = NamesByShape()
  for id, shape in shapes {
    invariant lists(by_shape, names, shapes[..id])

    by_shape.get_or_insert(shape, Set()).add(names.definitions[id].name)
  }

  by_shape
}

// Returns the private names that look like some other name in the file.
fn private_twins(names: Names, shapes: [Shape], by_shape: NamesByShape) -> List<Text> {
  proved require shapes.size == names.definitions.size and lists(by_shape, names, shapes)
  claim has_private_twins(result, names, shapes)

  var twins = Set<Text>()
  for id, each in names.definitions {
    invariant every done in 0..id {
      if is_private_twin(names, shapes, done) { twins.has(names.definitions[done].name) }
    }

    if is_private(each.name) and by_shape[shapes[id]].any(name => name != each.name) {
      twins.add(each.name)
    }
  }

  twins.keys()
}

// A definition, and a scope in which to look for its lookalikes.
data Search { id: DefinitionId, scope: Size }

// Where two names are both visible, they're also both visible in the nearest scope that owns one of
// them or declares it global. So only those scopes are searched. That isn't so for a private name,
// which is another name in each class, so one that has a lookalike is searched for everywhere.
fn searches(names: Names, twins: [Text]) -> List<Search> {
  claim has_every_search(result, names, twins)

  var found = List<Search>()
  for id, each in names.definitions {
    invariant searches_homes(found, names, id)

    if each.site is some(site) { found.push(Search { id, scope: site.home }) }
  }

  for scope, each in names.outline.scopes {
    invariant searches_homes(found, names, names.definitions.size)
    invariant every done in 0..scope {
      every id in 0..names.definitions.size {
        if is_searched(names, twins, id, done) { found.has(Search { id, scope: done }) }
      }
    }

    found += visible_among(names, each.globals + twins, scope).map(id => Search { id, scope })
  }

  found
}

// Returns the definitions that these names mean in `scope`.
fn visible_among(names: Names, sought: [Text], scope: Size) -> List<DefinitionId> {
  claim every id, each in names.definitions {
    if sought.has(each.name) and names.sees(scope, id) { result.has(id) }
  }

  var ids = List<DefinitionId>()
  for name in sought {
    if names.resolve(scope, name) is some(id) { ids.push(id) }
  }

  ids
}

fn pairs_at(names: Names, shapes: [Shape], by_shape: NamesByShape, search: Search) -> List<Pair> {
  proved require shapes.size == names.definitions.size and lists(by_shape, names, shapes)
  claim every pair in result {
    are_twins(names, shapes, pair.first, pair.second, search.scope)
  }

  claim answers(result, names, shapes, search)

  others = visible_among(names, by_shape[shapes[search.id]].keys(), search.scope)
  var pairs = List<Pair>()
  for at, other in others {
    invariant every pair in pairs {
      are_twins(names, shapes, pair.first, pair.second, search.scope)
    }

    invariant every done in others[..at] {
      if are_twins(names, shapes, search.id, done, search.scope) {
        has_pair(pairs, search.id, done)
      }
    }

    pair = in_order(names, search.id, other) else continue
    if are_confusable(names, shapes, pair, search.scope) { pairs.push(pair) }
  }

  pairs
}

fn are_confusable(names: Names, shapes: [Shape], pair: Pair, scope: Size) -> Bool {
  names.definitions[pair.first].name != names.definitions[pair.second].name
    and names.is_visible(pair.first, scope)
    and names.is_visible(pair.second, scope)
    and shapes[pair.first] == shapes[pair.second]
}

// Returns the pair in the file's order, or none for two builtins, which the author can't rename.
fn in_order(names: Names, one: DefinitionId, other: DefinitionId) -> Pair? {
  match (names.definitions[one].site, names.definitions[other].site) {
    (none, none) => none
    (some(a), some(b)) if a.start < b.start => Pair { first: one, second: other }
    (some(_), _) => Pair { first: other, second: one }
    (none, some(_)) => Pair { first: one, second: other }
  }
}
