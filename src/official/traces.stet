// The traces that a withdrawal leaves behind, and what a forecast makes of them.
//
// A withdrawn house leaves every plan that it had joined. But a parent may have been told of a
// right to stay there, which has to outlast the withdrawal. So the record keeps four traces.
//
// - `former_houses` has the house if an adopted plan lists its address itself. No right to stay may
//   change at such an address, so the house still counts against the promises of the plans that
//   were adopted while it stood. A timeline has these in `Layer.former`.
// - `withdrawn_houses` has any other house, so that a family there is still told of a promise once
//   no plan lists their address. It's by `loose_key`, since any spelling may have found the house.
// - `withdrawn_streets` has the street, if that stopped being official too. A spelling that found
//   it may now find another street, whose schools mustn't end the promises made until then.
// - The `withdrawn_street` index of `additions` has how each withdrawn addition spelled its street.
//   That spelling keeps its promises, even where its apostrophes alone would lead elsewhere.
part of official

// The address as a forecast sees it, with whatever a withdrawal has left behind there.
pub fn Official.home(self, location: Location) -> Home {
  Location { spelling, number, key, timeline } = location
  spelled = street_key(spelling)
  if not @withdrawn_houses.has((loose_key(spelled), number)) {
    Home { timeline, number }
  } else if timeline.ever_lists(number) {
    Home { timeline, number, plans_ignoring_address: @plans_before_street_changed(spelled, key) }
  } else {
    Home { timeline, number, is_withdrawn: @finds_withdrawn_house(spelled) }
  }
}

// Whether an address that no plan lists, and that's spelled like a withdrawn house, is taken for
// that house. It isn't if two streets tie for the spelling. One of them could later win, and its
// schools would then end a promise that was shown now.
fn Official.finds_withdrawn_house(self, spelled: Str) -> Bool {
  @withdrawal_count(spelled) > 0 or not @has_apostrophe_tie(spelled)
}

// A spelling that finds the street `key` may have meant a withdrawn one until this many plans had
// been adopted. It can't have if it's that street's own, or just has another kind of apostrophe,
// unless a withdrawn addition had that kind.
fn Official.plans_before_street_changed(self, spelled: Str, key: Str) -> Int {
  is_own_spelling = key == spelled
    or (straight_key(key) == straight_key(spelled) and @withdrawal_count(spelled) == 0)
  if is_own_spelling { 0 } else { @withdrawn_streets.get(loose_key(spelled)) else 0 }
}

// How many withdrawn additions have `key` as their street.
fn Official.withdrawal_count(self, key: Str) -> Size {
  claim (result > 0) == @is_withdrawn_spelling(key)

  @additions.count_by(it => it.withdrawn_street, key)
}

// The rest says what each trace holds, for claims.

// The house left the edition at `position` when `until` plans had been adopted, and is remembered.
pub spec fn Official.remembers(
  self,
  position: Int,
  key: Text,
  number: HouseNumber,
  house: House,
  until: Int,
) -> Bool {
  @former_houses.row((key, number)) is some(former) and has_former(former, position, house, until)
}

pub spec fn has_former(former: [FormerHouse], position: Int, house: House, until: Int) -> Bool {
  opaque
  any one in former {
    one.positions.has(position) and one.house == house and one.plans_until == until
  }
}

// Former houses are only at addresses that some edition lists itself.
pub spec fn Official.has_no_stray_former(self) -> Bool {
  every key: Text, number: HouseNumber {
    @former_houses.row((key, number)) is none or @ever_lists_itself(key, number)
  }
}

pub spec fn Official.has_withdrawn_house(self, loose: Text, number: HouseNumber) -> Bool {
  @withdrawn_houses.row((loose, number)) is not none
}

// How many plans had been adopted when a street that's spelled like this last went, or else 0.
pub spec fn Official.plans_at_withdrawal(self, loose: Text) -> Int {
  @withdrawn_streets.row(loose) else 0
}

// A withdrawn addition has `key` as its street.
pub spec fn Official.is_withdrawn_spelling(self, key: Text) -> Bool {
  is_withdrawn_spelling_in(@additions, key)
}

// The proofs of `State.rules` can't suppose that `street_key` returns, so this says that it does.
spec fn is_withdrawn_spelling_in(additions: Additions, key: Text) -> Bool {
  any id: Text {
    additions.row(id) is some(addition)
      and addition.withdrawal is not none
      and street_key(addition.street) returns _
      and street_key(addition.street) == key
  }
}
