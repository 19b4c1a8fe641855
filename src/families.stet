// How the families have shared the work in the past year.
import time { Date, days_between }
import unicode
import server/backend { Now, User }
import ../share/stretch { Km }
import ./access { Caller }
import ./calendar
import ./state { State }

// A stretch that's patrolled twice counts twice, since it was twice the work.
pub data Work { patrolled: Km = 0, patrols: Int = 0, repairs: Int = 0 }

pub data Member { key id: Text, name: Text, work: Work }

// `name` is blank for the people who haven't named a family.
pub data Family { key name: Text, work: Work, members: List<Member> }

const days_counted = 365

// Gives the families, and each one's members, by name.
export query shares(user: User, db: State, now: Now) -> List<Family> {
  caller = Caller.of(user)
  work = work_by_herder(db, caller, calendar.today(now))
  var families = Map<Text, Family>()
  for (id, profile) in access.profiles(db, caller).sorted_by(((_, it)) => unicode.lower(it.name)) {
    name = unicode.trim(profile.family)
    own = work.get(id) else Work {}
    edit family =
      families.get_or_insert(unicode.name_key(name), Family { name, work: Work {}, members: [] })
    family.members.push(Member { id, name: profile.name, work: own })
    family.work.add(own)
  }

  families.values().sorted_by(family => (family.name.is_empty(), unicode.lower(family.name)))
}

fn work_by_herder(db: State, caller: Caller, today: Date) -> Map<Text, Work> {
  var work = Map<Text, Work>()
  for (_, patrol) in access.patrols(db, caller) {
    if days_between(patrol.day, today) >= days_counted { continue }
    work.get_or_insert(patrol.herder_id, Work {})
      .add(Work { patrolled: patrol.stretch.length(), patrols: 1 })
  }

  for (_, saved) in access.breaks(db, caller) {
    if saved.repair is some(repair) and days_between(repair.day, today) < days_counted {
      work.get_or_insert(repair.herder_id, Work {}).repairs += 1
    }
  }

  work
}

fn Work.add(edit self, other: Work) {
  @patrolled += other.patrolled
  @patrols += other.patrols
  @repairs += other.repairs
}
