// The stored data. The rules that every change to it has to pass are in rules.stet.
part rules

import json { Json }
import server/saved_state { Tx }
import server/store
import ./access { Role }
import ./coverage
import ./houses { Added, Addition, House }
import ./official { Official }
import ./outlines { Outline }
import ./samples { Sample }
import ./streets { loose_key, Street }
import ./terms { HouseNumber }

pub type Status = draft | proposal | withdrawn | final
pub Status is Json

pub fn Status.can_become(self, next: Status) -> Bool {
  match self {
    :draft => next is :proposal | :final
    :proposal => next is :withdrawn | :final
    :withdrawn | :final => false
  }
}

pub data Plan {
  outline: Outline,
  status: Status = :draft,
  released_at: Moment? = none,
  revision: Int = 1,  // Counts the edits to the outline and to the streets.
  address_count: Int = 0,
  retired_count: Int = 0,
  range_count: Int = 0,
}

pub data StreetIndexes { spelling: store.Index<(Text, Text)> }  // by plan and `loose_key`

pub StreetIndexes is store.Indexes<(Text, Text), Street> {
  fn add_keys(edit self, id: (Text, Text), _street: Street) {
    @spelling.add((id.0, loose_key(id.1)))
  }
}

pub type State {
  pub plans: store.Table<Text, Plan> = store.Table(),
  // by plan and `street_key`
  pub streets: store.Table<(Text, Text), Street, store.InMemory, StreetIndexes> = store.Table(),
  pub official: Official = Official.new(),
  pub samples: store.Table<Text, Sample> = store.Table(),  // by name
}

pub State is store.Tables

// A plan's streets, each with its key.
pub fn State.streets_of(self, id: Str) -> List<(Text, Street)> {
  claim every (key, street) in result { @streets.row((id, key)) == street }
  claim every key: Text {
    @streets.row((id, key)) is none or any found in result { found.0 == key }
  }

  @streets.all().under(id).to_list().map((((_, key), street)) => (key, street))
}

// The keys of a plan's streets that a parent could mean by `key`.
pub fn State.streets_like(self, id: Str, key: Str) -> List<Text> {
  claim every other: Text {
    result.has(other)
      == (loose_key(other) == loose_key(key) and @streets.row((id, other)) is not none)
  }

  @streets.all_with_key(it => it.spelling, (id, loose_key(key))).keys().map(found => found.1)
}

// The house as it would be under the plan `id`.
pub fn State.added(self, id: Str, number: HouseNumber, house: House) -> Added {
  Added { number, house, neighbor_street: @streets.get((id, house.neighbor_key)) }
}

// What every change is proved to keep true. Nothing checks it as the server runs.
pub spec fn State.is_valid(self) -> Bool {
  @official.is_valid() and every id: Text {
    if @plans.row(id) is some(plan) and plan.status is not :draft {
      @has_no_faults(id, plan.outline)
    }
  }
}

pub proof fn new_state_is_valid() { claim State {}.is_valid() }

pub spec fn State.has_no_faults(self, id: Text, outline: Outline) -> Bool {
  every key: Text {
    if @streets.row((id, key)) is some(street) { coverage.is_covered(street, outline) }
  }
}

pub const database = saved_state.Database<State>.new()

pub State is saved_state.Stored {
  keeps_members = true

  fn rules(before: State, after: State, edit tx: Tx) {
    // A new table won't compile until it's listed here.
    State { plans: _, streets: _, official, samples: _ } = after

    plan_rules(before, after, edit tx)
    adoption_rules(before, after, edit tx)
    house_rules(before, after, edit tx)
    quota_rules(before, after, edit tx)

    if not tx.skips_proof {
      proved require if before.is_valid() { after.is_valid() }
      proved require if before.is_valid() { after.has_true_copies(before) }
      proved require if before.is_valid() { official.extends(before.official) }
      proved require after.keeps_official_from_plans(before)
      proved require after.keeps_released_streets(before)
      proved require after.publishes_what_is_adopted(before)
    }
  }
}
