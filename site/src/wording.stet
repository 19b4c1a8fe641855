// How days and distances are put into words.
import locale
import time { Date, days_between }
import ../../share/stretch { Km, km_text, Stretch }
import ../../src/holders { Place }
import ../../src/state { Damage, Severity }
import ../../src/status { FenceStatus, Piece }

pub fn distance(km: Km) -> Text { "{km_text(km)} km" }

// Always counts in days, since that's the unit of the leader's limit.
pub fn relative_day(day: Date, today: Date) -> Text {
  days = days_between(today, day)
  match days {
    0 => "today"
    1 => "tomorrow"
    -1 => "yesterday"
    else => if days > 0 { "in {days} days" } else { "{-days} days ago" }
  }
}

pub fn short_date(day: Date, today: Date) -> Text {
  locale.date(day, if day.year == today.year { :month_and_day } else { :medium })
}

pub fn promise(day: Date, today: Date) -> Text { "Promised by {short_date(day, today)}" }

pub fn last_seen(piece: Piece, today: Date) -> Text {
  day = piece.last_seen else return "Never seen"
  "Seen {relative_day(day, today)} by {locale.list(piece.seen_by)}"
}

pub fn age(piece: Piece, today: Date) -> Text {
  day = piece.last_seen else return "never"
  if day == today { "today" } else { "{days_between(day, today)} d" }
}

// As in "4.5 km by River gate".
pub fn extent_of(fence: FenceStatus, stretch: Stretch) -> Text {
  "{distance(stretch.length())} {whereabouts(fence, stretch)}".trim()
}

// Names the landmarks on a stretch, or else those on either side. It's blank if there are none.
fn whereabouts(fence: FenceStatus, stretch: Stretch) -> Text {
  landmarks = fence.details.landmarks.sorted_by(it => it.at)
  passed = landmarks.filter(it => stretch.has_mark(it.at))
  if not passed.is_empty() { return "by {locale.list(passed.map(it => copy it.name))}" }

  behind = landmarks.last_where(it => it.at < stretch.start) else return ""
  ahead = landmarks.first_where(it => it.at > stretch.end) else return ""
  "between {behind.name} and {ahead.name}"
}

pub fn herd_arrival(fence: FenceStatus) -> Text {
  day = fence.plan.herd_day else return "No herd date yet"
  verb = if day < fence.today { "was expected" } else { "expected" }
  "Herd {verb} {relative_day(day, fence.today)}, {short_date(day, fence.today)}"
}

pub fn what_counts(fence: FenceStatus) -> Text {
  verb = if fence.counts_from > fence.today { "won't count until" } else { "count from" }
  "Patrols {verb} {short_date(fence.counts_from, fence.today)} ({fence.plan.max_age}-day limit)"
}

pub fn spot(fence_name: Str, at: Km) -> Text { "{fence_name}, km {km_text(at)}" }

pub fn place(fence_name: Str, claimed: Place) -> Text {
  match claimed {
    :along(stretch) => "{fence_name}, {stretch.label()}"
    :at_break(_, at) => spot(fence_name, at)
  }
}

pub table severity(of: Severity) -> Str {
  :gap  => "Animals can get through"
  :weak => "Weak, but holding"
}

pub fn damage(found: Damage) -> Text { "{severity(found.severity)}{aside(found.note)}" }

// A note to put after other words, or nothing if it's blank.
pub fn aside(note: Str) -> Text {
  if note.is_blank() { "" } else { " · {note}" }
}
