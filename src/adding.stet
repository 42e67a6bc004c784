// The routes with which planners list new houses, and withdraw them.
import error
import json { Json }
import server/http { Created, Reply, Request, Response, Staff }
import server/verbs { Verbs }
import ./houses { Addition, Neighbor, NewNumbers, Withdrawal }
import ./official { AdditionRefusal }
import ./reading { Paging }
import ./state { database }
import ./streets { street_key }
import ./terms { Name }

pub fn add_routes(edit router: http.Router<Text>) {
  router.read("GET /additions", list)
  router.with(http.Options { cpu: 5s }, group => group.write("POST /additions", create))

  // Taking the most houses out of the most plans takes over two seconds.
  router.with(
    http.Options { cpu: 15s },
    group => group.write("POST /additions/:id/withdraw", withdraw),
  )
}

data NewAddition is Json { street: Name, numbers: NewNumbers, neighbor: Neighbor }

data AdditionView is Json {
  id: Text,
  street: Name,
  numbers: NewNumbers,
  neighbor: Neighbor,
  added_at: Moment,
  added_by: Text,
  withdrawn_at: Moment?,
  withdrawn_by: Text?,
}

fn view(id: Str, addition: Addition) -> AdditionView {
  Addition { street, numbers, neighbor, added_at, added_by, withdrawal } = addition
  (withdrawn_at, withdrawn_by) = (withdrawal?.at, withdrawal?.by)
  AdditionView { id, street, numbers, neighbor, added_at, added_by, withdrawn_at, withdrawn_by }
}

fn create(planner: Staff<Text>, request: Request, new: NewAddition) -> Response {
  NewAddition { street, numbers, neighbor } = new
  error.check(Set.of(numbers).size == numbers.size, "List each number once.")
  error.check(fits_in_path(street_key(street)), "A street needs a name that can be in a path.")
  database.write(request, planner, (state, tx) => {
    account = tx.members.get(tx.user_id) else fail error.forbidden()
    addition = Addition { street, numbers, neighbor, added_at: tx.now, added_by: account.name }
    id = tx.new_id()
    state.official.add_houses(id, addition) catch refusal { fail error_for(refusal) }
    Created(view(id, addition)).respond()
  })
}

// A plan's streets are named in paths, so it could never move or retire a house on any other.
fn fits_in_path(key: Str) -> Bool {
  key.split('/').all(segment => not segment.is_empty())
    and key.bytes.all(byte => byte >= ' ' and byte != 0x7f)
}

fn error_for(refusal: AdditionRefusal) -> error.Error {
  match refusal {
    :unknown_neighbor => error.bad_request(
      "The current plan has to list the neighbor itself.",
      code: "unknown_neighbor",
    )
    :similar_street =>
      error.conflict("An official street is spelled almost the same.", code: "similar_street")
    :already_listed =>
      error.conflict("One of the addresses is already listed or retired.", code: "already_listed")
    // The server made the id, so it's safe to show and to log.
    :not_covered(plan_id) => error.conflict(
      error.any_text(
        "The plan {plan_id} lacks the neighbor, and leaves one of the addresses a gap."
      ),
      code: "not_covered",
    )
  }
}

fn withdraw(planner: Staff<Text>, request: Request, id: Str) -> Response {
  database.write(request, planner, (state, tx) => {
    account = tx.members.get(tx.user_id) else fail error.forbidden()
    withdrawal = Withdrawal { at: tx.now, by: account.name }
    addition = state.official.withdraw_houses(id, withdrawal) catch refusal {
      fail match refusal {
        :unknown => error.not_found()
        :already_withdrawn =>
          error.conflict("This addition is already withdrawn.", code: "already_withdrawn")
      }
    }

    http.json_of(200, view(id, addition))
  })
}

data AdditionList is Json { additions: List<AdditionView>, next: Text? }

fn list(_: Staff<Text>, request: Request, paging: Paging) -> AdditionList {
  database.read(request, state => {
    newest_first = state.official.additions.all().reversed()
    page = newest_first.page(paging.from, paging.limit, view)
    AdditionList { additions: page.items, next: page.next }
  })
}
