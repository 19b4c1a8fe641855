// Each family's share of the upkeep.
import avatar { Avatar }
import ../../share/stretch { Km }
import ../../src/families { Family, Work }
import ./layout { Shell }
import ./wording

view FamiliesScreen() at "/families" in Shell {
  live shares = await Server.families.shares()
  live total = @shares.sum(family => family.work.patrolled)

  <title>"Families"</title>
  <header>
    <hgroup>
      <h1>"Families"</h1>
      <p>"Together you've patrolled {wording.distance(@total)} in the past year."</p>
    </hgroup>
  </header>
  <div class="families">
    for family in @shares { <FamilyCard family={family} total={@total}/> }
  </div>
}

view FamilyCard(family: Family, total: Km) {
  live percent = if total == 0 {
    0.0
  } else {
    F64(family.work.patrolled.units) * 100.0 / F64(total.units)
  }

  <article class="card stack family">
    <hgroup>
      <h2>
        if family.name.is_empty() { "No family given" } else { "{family.name}" }
      </h2>
      <p>{summary(family.work)}</p>
    </hgroup>
    <div>
      <div class="lane"><span class="bar" style.width="{@percent}%"></span></div>
      <small class="muted share">"{@percent.to_fixed(0)}% of the distance"</small>
    </div>
    <ul class="list">
      for member in family.members {
        <li>
          <Avatar name={member.name}/><div>{member.name}<small>{summary(member.work)}</small></div>
        </li>
      }
    </ul>
  </article>
}

fn summary(work: Work) -> Text {
  patrols = work.patrols.with_noun("patrol", "patrols")
  "{wording.distance(work.patrolled)} in {patrols} · {work.repairs.with_noun("repair", "repairs")}"
}
