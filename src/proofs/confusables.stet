// Why searching only a few scopes finds every confusable pair.
part of confusables

spec fn are_twins(names: Names, shapes: [Shape], one: Int, other: Int, scope: Int) -> Bool {
  meet(names, one, other, scope) and shapes.get(one) is some(shape) and shapes.get(other) == shape
}

spec fn is_justified(names: Names, shapes: [Shape], pair: Pair) -> Bool {
  ever_meet(names, pair)
    and shapes.get(pair.first) is some(shape)
    and shapes.get(pair.second) == shape
}

spec fn has_every_pair(pairs: [Pair], names: Names, shapes: [Shape]) -> Bool {
  every scope in 0..names.outline.scopes.size {
    every one in 0..names.definitions.size {
      every other in 0..names.definitions.size {
        if are_twins(names, shapes, one, other, scope) { has_pair(pairs, one, other) }
      }
    }
  }
}

spec fn lists(by_shape: NamesByShape, names: Names, shapes: [Shape]) -> Bool {
  every id, shape in shapes {
    names.definitions.get(id) is some(each)
      and by_shape.get(shape) is some(alike)
      and alike.has(each.name)
  }
}

spec fn is_private_twin(names: Names, shapes: [Shape], id: Int) -> Bool {
  names.definitions.get(id) is some(each)
    and is_private(each.name)
    and any other_id, other in names.definitions {
      other.name != each.name and shapes.get(other_id) == shapes.get(id)
    }
}

spec fn has_private_twins(twins: [Text], names: Names, shapes: [Shape]) -> Bool {
  every id, each in names.definitions {
    if is_private_twin(names, shapes, id) { twins.has(each.name) }
  }
}

// Does `planned` search the home of each of the first `count` definitions?
spec fn searches_homes(planned: [Search], names: Names, count: Int) -> Bool {
  every id, each in names.definitions {
    if id < count and each.site is some(site) { planned.has(Search { id, scope: site.home }) }
  }
}

spec fn is_searched(names: Names, twins: [Text], id: Int, scope: Int) -> Bool {
  names.definitions.get(id) is some(each)
    and names.outline.scopes.get(scope) is some(place)
    and names.sees(scope, id)
    and (each.has_home(scope) or place.globals.has(each.name) or twins.has(each.name))
}

spec fn has_every_search(planned: [Search], names: Names, twins: [Text]) -> Bool {
  every scope in 0..names.outline.scopes.size {
    every id in 0..names.definitions.size {
      if is_searched(names, twins, id, scope) { planned.has(Search { id, scope }) }
    }
  }
}

// Does `pairs` have everything that this search should find?
spec fn answers(pairs: [Pair], names: Names, shapes: [Shape], search: Search) -> Bool {
  every other in 0..names.definitions.size {
    if are_twins(names, shapes, search.id, other, search.scope) {
      has_pair(pairs, search.id, other)
    }
  }
}

// Where two definitions that meet in `scope` are searched for.
spec fn meeting_place(names: Names, one: DefinitionId, other: DefinitionId, scope: Size) -> Int {
  first = names.definitions.get(one) else return scope
  second = names.definitions.get(other) else return scope
  if is_private(first.name) or is_private(second.name) { return scope }
  max(
    search_end(names.outline, scope, true, first.stored),
    search_end(names.outline, scope, true, second.stored),
  )
}

proof fn a_search_finds_them(
  names: Names,
  shapes: [Shape],
  twins: [Text],
  one: Size,
  other: Size,
  scope: Size,
) {
  require are_twins(names, shapes, one, other, scope)
  require has_private_twins(twins, names, shapes)

  spec place = meeting_place(names, one, other, scope)
  claim 0 <= place <= scope
  claim are_twins(names, shapes, one, other, place) and are_twins(names, shapes, other, one, place)
  claim is_searched(names, twins, one, place) or is_searched(names, twins, other, place)

  first = names.definitions[one]
  second = names.definitions[other]
  searches_meet(names.outline, scope, true, first.stored, second.stored)
}

proof fn nothing_is_missed(
  names: Names,
  shapes: [Shape],
  twins: [Text],
  planned: [Search],
  pairs: [Pair],
) {
  require has_private_twins(twins, names, shapes)
  require has_every_search(planned, names, twins)
  require every search in planned { answers(pairs, names, shapes, search) }
  claim has_every_pair(pairs, names, shapes)

  prove every scope in 0..names.outline.scopes.size {
    every one in 0..names.definitions.size {
      every other in 0..names.definitions.size {
        if are_twins(names, shapes, one, other, scope) { has_pair(pairs, one, other) }
      }
    }
  } by {
    this_pair_is_found(names, shapes, twins, planned, pairs, one, other, scope)
  }
}

proof fn this_pair_is_found(
  names: Names,
  shapes: [Shape],
  twins: [Text],
  planned: [Search],
  pairs: [Pair],
  one: Size,
  other: Size,
  scope: Size,
) {
  require has_private_twins(twins, names, shapes)
  require has_every_search(planned, names, twins)
  require every search in planned { answers(pairs, names, shapes, search) }
  claim if are_twins(names, shapes, one, other, scope) { has_pair(pairs, one, other) }

  if not are_twins(names, shapes, one, other, scope) { return }
  a_search_finds_them(names, shapes, twins, one, other, scope)
  place = meeting_place(names, one, other, scope)
  if is_searched(names, twins, one, place) {
    prove planned.has(Search { id: one, scope: place })
  } else {
    prove planned.has(Search { id: other, scope: place })
  }
}
