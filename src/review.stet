// Lists what stands between a plan and its release.
import json { Json }
import ./coverage { Gap, Overlap, WrongSchool }
import ./state { Plan, State }
import ./terms { school_year }

pub data StreetFaults is Json {
  street: Text,
  gaps: List<Gap>,
  overlaps: List<Overlap>,
  wrong_schools: List<WrongSchool>,
}

pub data Review is Json {
  revision: Int,
  is_ready: Bool,
  address_count: Int,
  rewrites_past: Bool,  // It would replace the official plan for a year that has ended.
  streets: List<StreetFaults>,
  is_cut_short: Bool,  // Some streets weren't looked at, since there was already so much to mend.
}

const enough_faults = 1_000

pub fn review(state: State, id: Str, plan: Plan, now: Moment) -> Review {
  var streets = List<StreetFaults>(), fault_count = 0, is_cut_short = false
  for row in state.streets.all().under(id) {
    if fault_count >= enough_faults {
      is_cut_short = true
      break
    }

    street = row.value()
    faults = coverage.faults(street, plan.outline)
    if faults.is_empty() { continue }
    coverage.Faults { gaps, overlaps, wrong_schools } = take faults
    fault_count += gaps.size + overlaps.size + wrong_schools.size
    streets.push(StreetFaults { street: street.name, gaps, overlaps, wrong_schools })
  }

  rewrites_past = state.official.editions.size() > 0 and plan.outline.first_year < school_year(now)
  Review {
    revision: plan.revision,
    is_ready: plan.address_count > 0 and not rewrites_past and streets.is_empty(),
    address_count: plan.address_count,
    rewrites_past,
    streets,
    is_cut_short,
  }
}
