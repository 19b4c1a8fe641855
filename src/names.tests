// No change gives someone a name that another account has.
import calls { Edit }
import server/scenarios { TestClient }
import ./account { joined, OwnDetails }
import ./main { play }

with scenarios

pub fn rename(person: TestClient, name: Str, family: Str = "") {
  was = person.send(Server.account.me()).details
  _ = person.send(Server.account.edit_details(Edit.of(was, OwnDetails { name, family })))
}

test "a herder can't take another's name" {
  play(() => {
    (_, bo) = (joined("ann"), joined("bo"))
    expect rename(bo, "ann") fails e and e.kind is :invalid and e.field == "name"
  })
}
