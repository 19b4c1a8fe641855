// An invitation lasts only while its sender is a leader.
import server/scenarios { TestClient, anonymous, checkpoint }
import ./account { mailed_code }
import ./main { play }
import ./people { invited }
import ./reset
import ./roles { Role }

with scenarios

// Returns the code in their link.
fn invite(sender: TestClient, name: Str, role: Role = :herder) -> Text {
  since = checkpoint()
  sender.send(Server.people.invite(name, "", "{name}@example.com", role))
  mailed_code(name, since)
}

// Tries to accept an invitation.
fn gets_in(code: Str) -> Bool {
  anonymous().send(Server.reset.set_password(code, "a-password")) catch e {
    expect e.kind is :invalid
    return false
  }

  true
}

test "a disabled leader doesn't get back in by inviting a second address" {
  play(() => {
    ((inga, _), (per, per_id)) = (invited("inga", :leader), invited("per", :leader))
    code = invite(per, "per-again", :leader)
    _ = inga.send(Server.people.set_disabled(per_id, true))
    expect not gets_in(code)
  })
}
