// `&` and `-` with `matching`. Each stretch on the left meets only those on the right that have the
// same label, so an agreement counts only on its signer's land.
import ./catalog { Catalog, entry }
import ./ground { holds }
import ./labels { all_are_labeled, is_labeled }
import ./record_set { RecordId, RecordSet, names }
import ./scalar { Scalar }
import ./stretches {
  Stretch, Stretches, is_apart, is_divided, is_overlaid, lies_on, lies_with, record_lies_on,
  units_of,
}

// The stretches of `cover` that have the same label as `item`, such as its owner's agreements.
spec fn own(catalog: Catalog, label: Str, item: Stretch, cover: [Stretch]) -> [Stretch] {
  cover.filter(other => any value: Scalar {
    is_labeled(catalog, item, label, value) and is_labeled(catalog, other, label, value)
  })
}

pub fn subtract(catalog: Catalog, label: Str, subjects: Stretches, cover: Stretches) -> Stretches {
  // A stretch has a gap, with just its own records, wherever none of its own cover lies on it.
  claim if succeeds {
    every records: RecordSet {
      every unit: Int {
        lies_with(result.items, records, unit) == subjects.items.any(
          item => item.records == records
            and holds(item.span, unit)
            and not lies_on(own(catalog, label, item, cover.items), unit)
        )
      }
    }
  }

  claim if succeeds { all_are_labeled(catalog, label, subjects.items) }
  claim if all_are_labeled(catalog, label, subjects.items)
      and all_are_labeled(catalog, label, cover.items) {
    succeeds
  }

  var parts = List<Stretch>()
  pairs = pair_up(catalog, label, subjects, cover)
  for at, pair in pairs {
    invariant every records: RecordSet {
      every unit: Int {
        lies_with(parts, records, unit) == pairs[..at].any(
          done => lies_with(done.subjects.items, records, unit)
            and not lies_on(done.cover.items, unit)
        )
      }
    }

    parts.extend(pair.subjects.subtract(pair.cover).items)
  }

  Stretches.of(parts)
}

pub fn overlay(catalog: Catalog, label: Str, subjects: Stretches, cover: Stretches) -> Stretches {
  // Each part comes from one stretch and its own cover, and each stretch has a part wherever that
  // lies on it.
  claim if succeeds {
    every part in result.items {
      every unit: Int {
        if holds(part.span, unit) {
          subjects.items.any(
            item => is_overlaid(part, item, own(catalog, label, item, cover.items), unit)
          )
        }
      }
    }
  }

  claim if succeeds {
    every item in subjects.items {
      every unit: Int {
        if holds(item.span, unit) and lies_on(own(catalog, label, item, cover.items), unit) {
          result.items.any(
            part => is_overlaid(part, item, own(catalog, label, item, cover.items), unit)
          )
        }
      }
    }
  }

  // A stretch with no single label is refused, even if nothing lies on it.
  claim if succeeds { all_are_labeled(catalog, label, subjects.items) }
  claim if all_are_labeled(catalog, label, subjects.items)
      and all_are_labeled(catalog, label, cover.items) {
    succeeds
  }

  var parts = List<Stretch>()
  near = subjects.meeting(cover)
  pairs = pair_up(catalog, label, near, cover)
  labels.check_labeled(catalog, subjects, label)
  prove every item in subjects.items {
    every unit: Int {
      if holds(item.span, unit) and lies_on(own(catalog, label, item, cover.items), unit) {
        lies_on(cover.items, unit) and pairs.any(pair => pair.subjects.items.has(item))
      }
    }
  }

  for at, pair in pairs {
    invariant every part in parts {
      every unit: Int {
        if holds(part.span, unit) {
          subjects.items.any(
            item => is_overlaid(part, item, own(catalog, label, item, cover.items), unit)
          )
        }
      }
    }

    invariant every done in pairs[..at] {
      every item in done.subjects.items {
        every unit: Int {
          if holds(item.span, unit) and lies_on(own(catalog, label, item, cover.items), unit) {
            parts.any(part => is_overlaid(part, item, own(catalog, label, item, cover.items), unit))
          }
        }
      }
    }

    covered = pair.subjects.overlay(pair.cover)
    prove every item in pair.subjects.items {
      every unit: Int {
        if holds(item.span, unit) and lies_on(own(catalog, label, item, cover.items), unit) {
          covered.items.any(
            part => is_overlaid(part, item, own(catalog, label, item, cover.items), unit)
          )
        }
      }
    } by {
      same_along(item, pair.cover.items, own(catalog, label, item, cover.items))
    }

    parts.extend(covered.items)
  }

  Stretches.of(parts)
}

// A parcel's gaps and the parts that its owner has signed for add up to its full length, and no
// unit of it is in both.
pub proof fn each_parcel_adds_up(
  catalog: Catalog,
  label: Str,
  parcels: Stretches,
  cover: Stretches,
  id: RecordId,
) {
  require entry(catalog, id, label) is not none
  require not cover.items.any(item => names(item.records, id))
  claim if overlay(catalog, label, parcels, cover) returns covered {
    if subtract(catalog, label, parcels, cover) returns gaps {
      is_divided(covered.items, gaps.items, parcels.items, id)
        and units_of(covered.items, id) + units_of(gaps.items, id) == units_of(parcels.items, id)
    }
  }

  if overlay(catalog, label, parcels, cover) returns covered {
    if subtract(catalog, label, parcels, cover) returns gaps {
      if entry(catalog, id, label) is some(owner) {
        spec signed = cover.items.filter(other => is_labeled(catalog, other, label, owner))

        prove every item in parcels.items {
          if names(item.records, id) {
            every unit: Int {
              if holds(item.span, unit) {
                lies_on(signed, unit) == lies_on(own(catalog, label, item, cover.items), unit)
              }
            }
          }
        }

        // All of the parcel's stretches have its owner, so the same agreements divide each of them.
        prove every unit: Int {
          record_lies_on(gaps.items, id, unit)
            == (record_lies_on(parcels.items, id, unit) and not lies_on(signed, unit))
        }

        prove every unit: Int {
          record_lies_on(covered.items, id, unit)
            == (record_lies_on(parcels.items, id, unit) and lies_on(signed, unit))
        }

        stretches.parts_add_up(covered.items, gaps.items, parcels.items, id)
      }
    }
  }
}

// The stretches on each side that have one value for the label.
data Pair { subjects: Stretches, cover: Stretches }

// Whether `near` has only stretches from `all`, including every one that touches `item`.
spec fn agree_along(item: Stretch, near: [Stretch], all: [Stretch]) -> Bool {
  near.all(other => all.has(other))
    and all.all(other => near.has(other) or is_apart(item.span, other.span))
}

fn pair_up(catalog: Catalog, label: Str, subjects: Stretches, cover: Stretches) -> List<Pair> {
  claim if succeeds {
    every item in subjects.items { result.any(pair => pair.subjects.items.has(item)) }
  }

  claim if succeeds {
    every pair in result {
      every item in pair.subjects.items {
        subjects.items.has(item)
          and agree_along(item, pair.cover.items, own(catalog, label, item, cover.items))
      }
    }
  }

  claim if succeeds { all_are_labeled(catalog, label, subjects.items) }
  claim if all_are_labeled(catalog, label, subjects.items)
      and all_are_labeled(catalog, label, cover.items) {
    succeeds
  }

  near = cover.touching(subjects)
  covers = by_label(catalog, label, near)
  groups = by_label(catalog, label, subjects)
  var pairs = List<Pair>()
  for key, members in groups {
    own_cover = covers.get(key) else Stretches.of([])
    prove every other in own_cover.items {
      cover.items.has(other) and is_labeled(catalog, other, label, key)
    }

    prove every other in near.items {
      if is_labeled(catalog, other, label, key) { own_cover.items.has(other) }
    }

    prove every item in members.items {
      agree_along(item, own_cover.items, own(catalog, label, item, cover.items))
    } by {
      own_is_by_value(catalog, label, item, cover.items, key)
    }

    pairs.push(Pair { subjects: members, cover: own_cover })
  }

  pairs
}

proof fn own_is_by_value(
  catalog: Catalog,
  label: Str,
  item: Stretch,
  cover: [Stretch],
  value: Scalar,
) {
  require is_labeled(catalog, item, label, value)
  claim every other: Stretch {
    own(catalog, label, item, cover).has(other)
      == (cover.has(other) and is_labeled(catalog, other, label, value))
  }
}

proof fn same_along(item: Stretch, near: [Stretch], all: [Stretch]) {
  require agree_along(item, near, all)
  claim every unit: Int {
    if holds(item.span, unit) { lies_on(near, unit) == lies_on(all, unit) }
  }

  claim every part: Stretch {
    every unit: Int {
      is_overlaid(part, item, near, unit) == is_overlaid(part, item, all, unit)
    }
  }
}

fn by_label(catalog: Catalog, label: Str, stretches: Stretches) -> Map<Scalar, Stretches> {
  claim succeeds == all_are_labeled(catalog, label, stretches.items)
  claim if succeeds {
    every item in stretches.items {
      every key: Scalar {
        if is_labeled(catalog, item, label, key) {
          result.get(key) is some(members) and members.items.has(item)
        }
      }
    }
  }

  claim if succeeds {
    every key, members in result {
      members.items.all(item => stretches.items.has(item) and is_labeled(catalog, item, label, key))
    }
  }

  var keys = List<Scalar>()
  for at, item in stretches.items {
    invariant keys.size == at
    invariant every done in 0..at {
      is_labeled(catalog, stretches.items[done], label, keys[done])
    }

    keys.push(labels.value_of(catalog, [item], label))
  }

  stretches.group(keys)
}
