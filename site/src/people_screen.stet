// The leaders' list of accounts. For anyone else the query is refused, and they get the error page.
import avatar { Avatar }
import icons { Icon }
import locale
import page
import widgets/dialog { Dialog }
import widgets/menus { Menu, MenuItem }
import widgets/toasts
import ../../src/people { EndedInvitation, Person }
import ../../src/roles { Role }
import ../../src/status { FenceStatus }
import ./layout { DialogButtons, Field, Shell }

// These stay until they're hidden, since their addresses are no longer anywhere else.
var ended_invitations: List<EndedInvitation> = []

view PeopleScreen() at "/people" in Shell {
  live everyone = await Server.people.list()
  live fences = await Server.status.all()
  var is_inviting = false

  fn losses_now(person: Person) -> Text {
    losses_of(@everyone.first_where(it => it.id == person.id) else person, @fences)
  }

  // If what they'd lose changes while the question is open, it's asked again.
  action disable(person: Person) {
    overlap if running

    loop {
      (title, told) = ("Disable {person.name}?", losses_now(person))
      if not await dialog.confirm(title, told, accept: "Disable", is_destructive: true) { return }
      if told == losses_now(person) {
        return announce(await Server.people.set_disabled(person.id, true, page.uuid()))
      }
    }
  }

  <title>"People"</title>
  <header>
    <hgroup>
      <h1>"People"</h1>
      <p>"Everyone here sees the whole log. Only leaders see this list."</p>
    </hgroup>
    <button class="primary" on.click={@is_inviting = true}>
      <Icon name={icons.user_plus}/>"Invite someone"
    </button>
  </header>
  if not @ended_invitations.is_empty() { <EndedInvitations/> }
  <ul class="list">
    for person in @everyone {
      <PersonRow person={person} on.disable={disable(person)}/>
    }
  </ul>
  if @is_inviting { <InviteDialog on.close={@is_inviting = false}/> }
}

view PersonRow(person: Person, on.disable) {
  <li tabindex="-1">
    <Avatar name={person.name}/>
    <div>
      {person.name}
      <small>
        if not person.family.is_blank() { "{person.family} · " }
        {person.email}
      </small>
    </div>
    if person.is_invited { <span class="badge warning">"Invited"</span> }
    if person.is_disabled { <span class="badge danger">"Disabled"</span> }
    if person.role is :leader { <span class="badge primary">"Leader"</span> }
    if person.may_change { <PersonMenu person={person} on.disable={on.disable()}/> }
  </li>
}

view PersonMenu(person: Person, on.disable) {
  <Menu class="ghost icon" aria-label="Manage {person.email}">
    view label() { <Icon name={icons.ellipsis}/> }
    for role in Role.all.filter(it => it != person.role) key role {
      <MenuItem on.click={announce(await Server.people.set_role(person.id, role, page.uuid()))}>
        "Make {role.name}"
      </MenuItem>
    }
    if person.is_disabled {
      <MenuItem
        on.click={announce(await Server.people.set_disabled(person.id, false, page.uuid()))}
      >
        "Enable"
      </MenuItem>
    } else {
      <MenuItem on.click={on.disable()}>"Disable"</MenuItem>
    }
    if person.is_invited {
      <MenuItem on.click={await Server.people.withdraw(person.id)}>"Withdraw invitation"</MenuItem>
    }
  </Menu>
}

// A notice holds nothing, so it isn't counted.
fn losses_of(person: Person, fences: [FenceStatus]) -> Text {
  count = fences.sum(fence => {
    fence.claims.count(held => held.by.value.herder_id == person.id)
      + fence.open_breaks.count(it => it.holder?.by.value.herder_id == person.id)
  })

  claims = if count == 0 {
    "They hold no claims."
  } else {
    "They hold {count.with_noun("claim", "claims")} on stretches and breaks, which will end and won't come back."
  }

  if person.role is :leader { "{claims} Their unaccepted invitations end." } else { claims }
}

fn announce(ended: [EndedInvitation]) {
  if ended.is_empty() { return }
  @ended_invitations.extend(ended)
  toasts.show("The invitations that this ended are listed at the top of People.", duration: 10s)
}

view EndedInvitations() {
  live count = @ended_invitations.size.with_noun("invitation has", "invitations have")
  live invitees = locale.list(@ended_invitations.map(it => "{it.name} ({it.email})"))

  <div class="card stack" role="alert">
    <p>"{@count} ended: {@invitees}. You can invite them again."</p>
    <div><button on.click={@ended_invitations.clear()}>"Hide this"</button></div>
  </div>
}

view InviteDialog(on.close) {
  <Dialog aria-label="Invitation" on.close={on.close()}>
    <form
      on.submit={
        await Server.people.invite(form)
        toasts.show("The invitation is on its way.", kind: :success)
        on.close()
      }
    >
      <h2>"Invite someone"</h2>
      <Field label="Their name" name="name" required autocomplete="off"/>
      <Field label="Their family" name="family" autocomplete="off"/>
      <Field label="Their email" name="email" type="email" required autocomplete="off"/>
      <label>
        "Their role"
        <select name="role">
          for role in Role.all key role { <option value={role}>{role.name}</option> }
        </select>
      </label>
      <p class="muted">"A leader can demote or disable any other leader, including you."</p>
      <DialogButtons accept="Invite" on.cancel={on.close()}/>
    </form>
  </Dialog>
}
