import server/scenarios { anonymous }
import ./scenes { hire, signed_in, with_server }

with scenarios

test "only an admin manages staff" {
  with_server(() => {
    new = `{"name":"eve","password":"eve password","role":"admin"}`
    expect anonymous().post("/staff", new).status() == 401
    for client in [hire("pat", "planner"), hire("bea", "board")] {
      expect client.post("/staff", new).status() == 403
      expect client.get("/staff").status() == 403
      expect client.delete("/staff/anyone").status() == 403
    }

    staff = signed_in("root").get("/staff")
    expect staff.int_at("staff.size") == 3
    expect staff.text_at("staff.2.name") == "bea" and staff.text_at("staff.2.role") == "board"
  })
}

test "someone who is removed loses access, and the last admin can't leave" {
  with_server(() => {
    (root, pat) = (signed_in("root"), hire("pat", "planner"))
    staff = root.get("/staff")
    expect root.delete("/staff/{staff.text_at("staff.1.id")}").status() == 204
    expect pat.post("/plans", "\{}").status() == 401
    expect root.delete("/staff/{staff.text_at("staff.0.id")}").status() == 409
    expect root.delete("/staff/nobody").status() == 404
  })
}

test "staff can replace the password that the admin gave them" {
  with_server(() => {
    change = `{"old_password":"pat password","password":"something better"}`
    expect hire("pat", "planner").post("/password", change).status() == 200
    expect anonymous().post("/login", "name=pat&password=pat+password", :form).status() == 401
    expect anonymous().post("/login", "name=pat&password=something+better", :form).status() == 200
  })
}
