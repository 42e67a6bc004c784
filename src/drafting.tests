import server/scenarios { anonymous, kill, start, stored_rows }
import ./scenes { signed_in, with_server }

with scenarios

const outline = `{"title":"North side","first_year":2027}`

test "a draft is saved once for each idempotency key, and survives a crash" {
  with_server(() => {
    planner = signed_in("root").with_header("idempotency-key", "k")
    for _ in 0..2 { expect planner.post("/plans", outline).status() == 201 }

    kill()
    start([])
    expect stored_rows("plans").size == 1
  })
}

test "a stranger can't start a draft" {
  with_server(() => { expect anonymous().post("/plans", outline).status() == 401 })
}
