// Joining, logging in and out, and leaving.
import server/scenarios { day, wait }
import ./club { leave, log_in, sign_up, with_server }

with scenarios

test "deleting an account needs the password from ten minutes after logging in" {
  with_server(() => {
    (ann, bo) = (sign_up("ann"), sign_up("bo"))
    wait(590s)
    expect bo.delete("/me").status() == 204
    wait(each(20s, day))
    expect ann.delete("/me").status() == 403
    leave(ann)
  })
}

test "logging out ends just the session that it's sent with" {
  with_server(() => {
    (first, second) = (sign_up("ann"), log_in("ann"))
    expect second.post("/logout", "").status() == 204
    expect second.get("/races").status() == 401 and first.get("/races").status() == 200
  })
}
