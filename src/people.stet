// What leaders do to other people's accounts. They can demote or disable each other, but nobody can
// change their own, so a leader is always left.
//
// Nothing here sets a password or an address, since whoever can do that can sign in as anyone, and
// read what's private to them. People choose their own passwords, by a link that's mailed to them.
import server/backend { After, Staff, Tx }
import server/members
import server/password_reset
import ./access { Caller }
import ./account_mail
import ./break_claims
import ./claims
import ./entries { EntryId, UnsavedEntryId }
import ./roles
import ./roles { Role }
import ./state { database, FamilyName, Profile, State, UserName }

// If the role went to whoever joined first, a stranger could take over a new server. If no leader
// can sign in, a new ADMIN_EMAIL adds another, who can then disable the old ones.
pub fn add_first_leader() {
  members.add_admin_from_env_with(
    "ADMIN_EMAIL",
    "ADMIN_PASSWORD",
    database,
    Role.leader.rank(),
    (draft, leader) => {
      draft.state.profiles.insert(leader.id, Profile { name: unused_leader_name(draft.state) })
    },
  )
}

fn unused_leader_name(db: State) -> UserName {
  var name: UserName = "Leader", number = 1
  while db.has_name(name) {
    number += 1
    name = "Leader {number}"
  }

  name
}

pub data Person {
  key id: Text,
  name: Text,
  family: Text,
  email: Text,
  role: Role,
  is_invited: Bool,
  is_disabled: Bool,
  may_change: Bool,
}

export query list(staff: Staff) -> List<Person> {
  database.members().list().items.map(member => {
    profile = database.state().profiles.get(member.id) else panic("every account has a profile")
    Person {
      id: member.id,
      name: profile.name,
      family: profile.family,
      email: member.name,
      role: roles.with_rank(member.role),
      is_invited: member.invited,
      is_disabled: member.disabled,
      may_change: member.id != staff.id,
    }
  })
}

// Adds a member, and mails them a link. Until they've used it, inviting them again sends a new one.
// Checking the mail settings needs a port, which a transaction can't use. So this returns `After`,
// and Invitation's `save` is the transaction.
export mutation invite(
  _: Staff,
  name: UserName,
  family: FamilyName,
  email: Text,
  role: Role,
  entry: EntryId? = none,
) -> After<Invitation, ()> {
  account_mail.check_can_send()
  After(Invitation { profile: Profile { name, family }, email, role, entry })
}

data Invitation { profile: Profile, email: Text, role: Role, entry: EntryId? }

Invitation is backend.Change {
  fn save(self, staff: Staff, edit db: State, edit tx: Tx) {
    entries.use_up(edit db, tx, @entry, (@profile.name, @profile.family, @email, @role.name))
    member = password_reset.invite(edit tx, @email, members.as_staff(staff), database)
    members.set_role(edit tx, member.id, @role.rank(), members.as_staff(staff), database)
    db.put_profile(member.id, @profile)
    db.inviters.put(member.id, tx.user_id)
  }
}

export mutation withdraw(staff: Staff, edit db: State, edit tx: Tx, id: Text) {
  remove_invitee(staff, edit db, edit tx, id)
}

// Removes someone who hasn't accepted, which ends their link and frees their address.
fn remove_invitee(staff: Staff, edit db: State, edit tx: Tx, id: Str) {
  members.withdraw_invitation(edit tx, id, members.as_staff(staff), database)
  db.profiles.remove(id)
  db.inviters.remove(id)
}

// The leader whose change ended it is told, so that they can send it again.
pub data EndedInvitation { name: Text, email: Text }

export mutation set_role(
  staff: Staff,
  edit db: State,
  edit tx: Tx,
  id: Text,
  role: Role,
  _entry: UnsavedEntryId? = none,
) -> List<EndedInvitation> {
  is_demoted = has_leaders_role(tx, id) and role is not :leader
  members.set_role(edit tx, id, role.rank(), members.as_staff(staff), database)
  if is_demoted { end_invitations(staff, edit db, edit tx, sender_id: id) } else { [] }
}

// For someone who has left. They're signed out and can't sign in, and their patrols stay.
export mutation set_disabled(
  staff: Staff,
  edit db: State,
  edit tx: Tx,
  id: Text,
  is_disabled: Bool,
  _entry: UnsavedEntryId? = none,
) -> List<EndedInvitation> {
  claim if succeeds and is_disabled { claims.frees_just(id, (old db).claims, db.claims) }
  claim if succeeds and is_disabled {
    break_claims.frees_just(id, (old db).break_claims, db.break_claims)
  }

  claim if not is_disabled {
    identical(db.claims, (old db).claims) and identical(db.break_claims, (old db).break_claims)
  }

  if is_disabled {
    members.disable(edit tx, id, members.as_staff(staff), database)
    claims.release_all(edit db, id)
    break_claims.release_all(edit db, id)
    if has_leaders_role(tx, id) {
      return end_invitations(staff, edit db, edit tx, sender_id: id)
    }
  } else {
    members.enable(edit tx, id, members.as_staff(staff), database)
  }

  []
}

fn has_leaders_role(tx: Tx, id: Str) -> Bool {
  tx.members.get(id) is some(member) and roles.is_leader(member.role)
}

// An invitation with no recorded sender may be theirs too, so it ends with the rest.
fn end_invitations(
  staff: Staff,
  edit db: State,
  edit tx: Tx,
  sender_id: Str,
) -> List<EndedInvitation> {
  // It only removes names and invitations.
  claim identical(db.fences, (old db).fences) and identical(db.patrols, (old db).patrols)
  claim identical(db.claims, (old db).claims) and identical(db.breaks, (old db).breaks)
  claim identical(db.break_claims, (old db).break_claims)
  claim every id: Text {
    db.profiles.row(id) is none or db.profiles.row(id) == (old db).profiles.row(id)
  }

  claim every id: Text {
    db.inviters.row(id) is none or db.inviters.row(id) == (old db).inviters.row(id)
  }

  var ended = List<EndedInvitation>()
  for invitee in tx.members.list().items.filter(member => member.invited) {
    if db.inviters.get(invitee.id) is some(inviter) and inviter != sender_id { continue }
    name = access.profile(db, Caller.behind(tx), invitee.id).name
    ended.push(EndedInvitation { name, email: invitee.name })
    remove_invitee(staff, edit db, edit tx, invitee.id)
  }

  ended
}
