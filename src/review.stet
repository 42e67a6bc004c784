// Lists what stands between a plan and its release.
import json { Json }
import ./broken_promises { BrokenPromise }
import ./cancellations { spares_unnamed }
import ./coverage { Gap, Overlap, WrongSchool }
import ./official { Edition }
import ./state { Plan, State }
import ./terms { HouseNumber, school_year }
import ./timelines { keeps_grades }

pub data StreetFaults is Json {
  street: Text,
  gaps: List<Gap>,
  overlaps: List<Overlap>,
  wrong_schools: List<WrongSchool>,
}

// Official addresses that the plan doesn't list, retire or take in, and so would leave with no
// school.
pub data Dropped is Json { street: Text, numbers: List<HouseNumber> }

pub data Review is Json {
  revision: Int,
  is_ready: Bool,
  address_count: Int,
  rewrites_past: Bool,  // It would replace the official plan for a year that has ended.
  streets: List<StreetFaults>,
  dropped: List<Dropped>,
  dropped_grades: List<Int>,  // Official grades that the plan neither has nor retires.
  broken_promises: List<BrokenPromise>,
  unnamed_cancellations: List<Text>,  // Adopted plans that it would cancel, and doesn't name.
  is_cut_short: Bool,  // Some streets weren't looked at, since there was already so much to mend.
}

const enough_faults = 1_000

pub fn review(state: State, id: Str, plan: Plan, now: Moment) -> Review {
  claim if result.is_ready { state.has_no_faults(id, plan.outline) }

  // A plan that's still to come answers for the grades of the year before its own too.
  spec first_year = plan.outline.first_year
  spec since = if first_year > school_year(now) { first_year - 1 } else { Int(first_year) }
  claim if result.is_ready { keeps_grades(plan.outline, state.official.outlines(), since) }

  claim if result.is_ready {
    spares_unnamed(plan.outline, state.official.outlines(), school_year(now))
  }

  var streets = List<StreetFaults>(), fault_count = 0, is_cut_short = false
  for row in state.streets.all().under(id) {
    invariant streets.is_empty() == (fault_count == 0) and fault_count >= 0
    invariant if streets.is_empty() {
      every key: Text {
        if state.streets.row((id, key)) is some(seen) and not _rest.rows_left().has((id, key)) {
          coverage.is_covered(seen, plan.outline)
        }
      }
    }

    if fault_count >= enough_faults {
      is_cut_short = true
      break
    }

    street = row.value()
    faults = coverage.faults(street, plan.outline)
    if faults.is_empty() { continue }
    coverage.Faults { gaps, overlaps, wrong_schools } = take faults
    fault_count += gaps.size + overlaps.size + wrong_schools.size
    streets.push(StreetFaults { street: street.name, gaps, overlaps, wrong_schools })
  }

  edition = Edition(id, plan.outline, now)
  dropped = dropped_addresses(state, edition)
  dropped_grades = state.official.grades_dropped_by(edition)
  broken_promises = state.official.promises_broken_by(plan.outline)
  unnamed_cancellations = state.official.unnamed_cancellations(plan.outline, now)
  rewrites_past = state.official.editions.size() > 0 and plan.outline.first_year < school_year(now)
  Review {
    revision: plan.revision,
    is_ready: plan.address_count > 0
      and not rewrites_past
      and streets.is_empty()
      and dropped.is_empty()
      and dropped_grades.is_empty()
      and broken_promises.is_empty()
      and unnamed_cancellations.is_empty(),
    address_count: plan.address_count,
    rewrites_past,
    streets,
    dropped,
    dropped_grades,
    broken_promises,
    unnamed_cancellations,
    is_cut_short,
  }
}

fn dropped_addresses(state: State, edition: Edition) -> List<Dropped> {
  (id, since) = (edition.plan_id, edition.inherits_from())
  inherited = state.official.houses_from(since)
  var by_street = Map<Text, Dropped>()
  for position in state.official.replaced_from(since) {
    for row in state.official.streets.all().under(position) {
      ((_, key), listed) = (row.key(), row.value())
      var known = Set<HouseNumber>()
      if state.streets.get((id, key)) is some(street) {
        known.extend(street.numbers + street.retired)
      }

      if by_street.get(key) is some(reported) { known.extend(reported.numbers) }

      missing =
        listed.numbers.filter(number => not known.has(number) and not inherited.has((key, number)))
      if missing.is_empty() { continue }
      by_street.get_or_insert(key, Dropped { street: listed.name, numbers: [] }).numbers
        .append(missing)
    }
  }

  for (key, number), house in inherited {
    plan = edition.layer(state.streets.get((id, key)))
    if plan.lists_or_retires_itself(number) or plan.can_place(state.added(id, number, house)) {
      continue
    }

    edit dropped = by_street.get_or_insert_by(key, () => Dropped {
      street: plan.street?.name else name_as_added(state, key),
      numbers: [],
    })

    dropped.numbers.push(number)
  }

  by_street.values()
}

fn name_as_added(state: State, key: Str) -> Text {
  state.official.added_streets.get(key) else panic("an added house's street is recorded")
}
