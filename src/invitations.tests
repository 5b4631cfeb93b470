// What becomes of an invitation when its sender is no longer a facility manager.
import server/scenarios { TestClient, anonymous, checkpoint }
import ./account { mailed_code, signed_in }
import ./main { play }
import ./people { invited }
import ./roles { Role }
import ./reset

with scenarios

// Returns the code that they were mailed.
fn invite(sender: TestClient, name: Str, role: Role = :lab_manager, lab_id: Text? = none) -> Text {
  since = checkpoint()
  sender.send(Server.people.invite(name, "{name}@example.com", role, lab_id))
  mailed_code(name, since)
}

fn accept(code: Text) {
  anonymous().send(Server.reset.set_password(code, "a-password"))
}

test "a link is refused once its sender has been disabled or demoted" {
  is_disabled = each(true, false)
  play(() => {
    (first, (second, second_id)) = (signed_in("admin"), invited("fay", :facility_manager))
    code = invite(second, "a", :facility_manager)
    if is_disabled {
      _ = first.send(Server.people.set_disabled(second_id, true))
    } else {
      _ = first.send(Server.people.set_role(second_id, :lab_manager))
    }

    expect accept(code) fails e and e.code == "bad-link"
  })
}
