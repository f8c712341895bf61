// Follows chains of prerequisites. `direct` has those that specialties.csv lists for each
// specialty.

// The prerequisites of each specialty in the list are in it too.
pub spec fn is_closed(direct: [List<Size>], found: [Size]) -> Bool {
  every at in found {
    at < direct.size and every further in direct[at] { found.has(further) }
  }
}

// The list has the specialty's prerequisites, and theirs, however long the chain.
pub spec fn has_all(direct: [List<Size>], specialty: Size, found: [Size]) -> Bool {
  specialty < direct.size
    and is_closed(direct, found)
    and every needed in direct[specialty] { found.has(needed) }
}

// A chain leads to each one in the list, either directly or through an earlier one.
pub spec fn has_only(direct: [List<Size>], specialty: Size, found: [Size]) -> Bool {
  specialty < direct.size and every at, needed in found {
    direct[specialty].has(needed) or any earlier in 0..at {
      found[earlier] < direct.size and direct[found[earlier]].has(needed)
    }
  }
}

pub fn all_of(direct: [List<Size>], specialty: Size) -> List<Size> {
  claim has_all(direct, specialty, result)
  claim has_only(direct, specialty, result)

  var found = copy direct[specialty], next = 0
  while next < found.size {
    // Those before `next` have had their own prerequisites added.
    invariant next <= found.size and every at in found[..next] {
      at < direct.size and every further in direct[at] { found.has(further) }
    }

    for further in direct[found[next]] { found.push_unique(further) }
    next += 1
  }

  found
}

// Whatever a prerequisite needs is needed too.
pub proof fn chains_join(
  direct: [List<Size>],
  first: Size,
  found: [Size],
  next: Size,
  further: [Size],
) {
  require has_all(direct, first, found), found.has(next), has_only(direct, next, further)
  claim every needed in further { found.has(needed) }

  if further.size > 0 {
    chains_join(direct, first, found, next, further[..further.size - 1])
  }
}
