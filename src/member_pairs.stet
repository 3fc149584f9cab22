// Finds two members of a class that look the same.
import ./courses { Course }
import ./lookalikes { Table }
import ./names { Names }
import ./owners { Member, Owner, OwnerId, is_compared }

// `first` and `second` are positions among the owner's members, so they're in the file's order.
pub data Pair { owner: OwnerId, first: Size, second: Size }

// The pairs in a class's body are found with the file's other definitions, and so are those among
// a sibling's or a function's members.
spec fn is_pair(course: Course, lookalikes: Table, all_owners: [Owner], pair: Pair) -> Bool {
  all_owners.get(pair.owner) is some(owner)
    and owner.target.kind == :instance
    and course.files.get(owner.target.file) is some(file)
    and pair.first < pair.second
    and owner.members.get(pair.first) is some(one)
    and owner.members.get(pair.second) is some(other)
    and not one.name.starts_with("__")
    and not other.name.starts_with("__")
    and lookalikes.shape(one.spelling) == lookalikes.shape(other.spelling)
    and not (one.variable is some(first)
      and other.variable is some(second)
      and file.names.definitions.get(first) is some(earlier)
      and file.names.definitions.get(second) is some(later)
      and lookalikes.shape(earlier.spelling) == lookalikes.shape(later.spelling))
}

fn are_paired_in_body(names: Names, lookalikes: Table, one: Member, other: Member) -> Bool {
  one.variable is some(first)
    and other.variable is some(second)
    and lookalikes.shape(names.definitions[first].spelling)
      == lookalikes.shape(names.definitions[second].spelling)
}

pub fn find(course: Course, lookalikes: Table, all_owners: [Owner]) -> List<Pair> {
  claim every pair: Pair {
    result.has(pair) == is_pair(course, lookalikes, all_owners, pair)
  }

  var pairs = List<Pair>()
  for id in 0..all_owners.size { pairs += pairs_of(course, lookalikes, all_owners, id) }
  pairs
}

fn pairs_of(course: Course, lookalikes: Table, all_owners: [Owner], id: OwnerId) -> List<Pair> {
  claim every pair: Pair {
    result.has(pair) == (pair.owner == id and is_pair(course, lookalikes, all_owners, pair))
  }

  owner = all_owners[id]
  if owner.target.kind != :instance { return [] }
  names = course.files[owner.target.file].names
  var pairs = List<Pair>(), by_shape = Map<List<Char>, List<Size>>()
  for second, member in owner.members {
    invariant every shape, positions in by_shape {
      every at in positions {
        at < second
          and is_compared(owner.members[at].name)
          and lookalikes.shape(owner.members[at].spelling) == shape
      }
    }

    invariant every at in 0..second {
      if is_compared(owner.members[at].name) {
        by_shape.get(lookalikes.shape(owner.members[at].spelling)) is some(positions)
          and positions.has(at)
      }
    }

    invariant every pair: Pair {
      pairs.has(pair)
        == (pair.owner == id
          and pair.second < second
          and is_pair(course, lookalikes, all_owners, pair))
    }

    if not is_compared(member.name) { continue }
    edit earlier = by_shape.get_or_insert(lookalikes.shape(member.spelling), [])
    for at, first in earlier {
      invariant every pair: Pair {
        pairs.has(pair)
          == (pair.owner == id
            and is_pair(course, lookalikes, all_owners, pair)
            and (pair.second < second or (pair.second == second and earlier[..at].has(pair.first))))
      }

      if not are_paired_in_body(names, lookalikes, owner.members[first], member) {
        pairs.push(Pair { owner: id, first, second })
      }
    }

    earlier.push(second)
  }

  pairs
}
