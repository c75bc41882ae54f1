// Joining, logging in and out, and leaving.
import server/scenarios { day, wait }
import ./club { leave, sign_up, with_server }

with scenarios

test "deleting an account needs the password from ten minutes after logging in" {
  with_server(() => {
    (ann, bo) = (sign_up("ann"), sign_up("bo"))
    wait(590s)
    expect bo.delete("/me").status() == 204
    wait(each(20s, day))
    expect ann.delete("/me").status() == 403
    leave(ann)
  })
}
