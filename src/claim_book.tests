import ../share/stretch { Mark }
import ./helpers { day }

fn claim_by(herder_id: Str, start: Mark, end: Mark) -> Claim {
  Claim { herder_id, stretch: Stretch { start, end }, since: day(0), promised: day(3) }
}

fn sample_book() -> ClaimBook {
  ClaimBook { open: [claim_by("ann", 2, 10), claim_by("bo", 10, 14)] }
}

fn described(book: ClaimBook) -> List<Text> {
  book.open.sorted_by(it => it.stretch.start).map(it => "{it.herder_id} {it.stretch.label()}")
}

test "a claim may meet someone else's, but not overlap it by a hundred meters" {
  expect sample_book().with_claim(claim_by("cy", 14, 15)).open.size == 3
  expect sample_book().with_claim(claim_by("cy", 13.9, 15)) fails taken
    and taken.by.herder_id == "bo"
  expect sample_book().with_claim(claim_by("cy", 3, 4)) fails taken and taken.by.herder_id == "ann"
}

test "a herder's own claims are never counted twice" {
  expect described(sample_book().with_claim(claim_by("ann", 3, 4)))
    == ["ann km 2–3", "ann km 3–4", "ann km 4–10", "bo km 10–14"]
  expect described(sample_book().with_claim(claim_by("ann", 0, 10)))
    == ["ann km 0–10", "bo km 10–14"]
  expect described(sample_book().with_claim(claim_by("ann", 0, 5)))
    == ["ann km 0–5", "ann km 5–10", "bo km 10–14"]
}

test "a patrol finishes just what it covers of its own herder's claims" {
  expect described(sample_book().after_patrol("ann", Stretch { start: 4, end: 6 }, day(0)))
    == ["ann km 2–4", "ann km 6–10", "bo km 10–14"]
  expect described(sample_book().after_patrol("ann", Stretch { start: 0, end: 20 }, day(1)))
    == ["bo km 10–14"]
}

test "a trip from before the claim doesn't finish it" {
  expect sample_book().after_patrol("ann", Stretch { start: 0, end: 20 }, day(-1)) == sample_book()
}
