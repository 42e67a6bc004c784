// Which street a spelling finds in a preview, and what's said of it. privacy.stet needs to know
// that no other plan has a say in either.
part of previews

spec fn Preview.fits(self, state: State, key: Text, street: Text) -> Bool {
  opaque
  loose_key(street) == loose_key(key)
    and ((@edition is some(edition) and state.streets.row((edition.plan_id, street)) is not none)
      or state.official.has_street(street))
}

spec fn Preview.fits_best(self, state: State, key: Text, street: Text) -> Bool {
  @fits(state, key, street) and every other: Text {
    if @fits(state, key, other) { other == street or streets.is_closer(street, other, key) }
  }
}

// The two have the same official record, and the same streets in the plan that's previewed.
pub spec fn Preview.sees_the_same(self, one: State, other: State) -> Bool {
  identical(one.official, other.official)
    and if @edition is some(edition) {
      every key: Text {
        one.streets.row((edition.plan_id, key)) == other.streets.row((edition.plan_id, key))
      }
    }
}

pub proof fn other_plans_change_no_spelling(
  preview: Preview,
  one: State,
  other: State,
  name: Name,
) {
  claim if preview.sees_the_same(one, other)
      and preview.find_street(one, name) returns was
      and preview.find_street(other, name) returns found {
    found == was
  }

  if preview.sees_the_same(one, other) {
    prove every key: Text, street: Text {
      preview.fits(one, key, street) == preview.fits(other, key, street)
    }
  }
}

pub proof fn other_plans_change_no_timeline(
  preview: Preview,
  one: State,
  other: State,
  key: Text,
  number: HouseNumber,
) {
  claim if preview.sees_the_same(one, other)
      and preview.timeline_at(one, key, number) returns was
      and preview.timeline_at(other, key, number) returns found {
    found == was
  }
}
