// How a kilometer mark is typed. List a new field for one here.
import test_tabs { BrowserTab, css, open_blank_tab }
import server/scenarios { TestClient }
import ../share/stretch { Km, Mark }
import ./helpers { add_fence, report_break, sign_in_by_form, signed_in }
import ./main { play }
import ./patrols
import ./status

with scenarios, test_tabs

// Opens a screen as the first leader.
fn open_in(language: Str, address: Str) -> BrowserTab {
  tab = open_blank_tab()
  tab.set_language(language)
  tab.visit(address)
  sign_in_by_form(tab, "admin")
  tab
}

test "a patrol from 1,5 to 4.5 is saved as km 1.5–4.5" {
  play(() => {
    leader = signed_in("admin")
    tab = open_in(each("se", "en", "nb"), "/fences/{add_fence(leader)}")
    tab.click("Log a patrol")
    tab.type("From km", "1,5")
    tab.type("To km", "4.5")
    tab.click("Save patrol")
    expect tab.texts(css(".field-error")) == []
    expect leader.send(Server.patrols.list()).map(it => it.stretch.label()) == ["km 1.5–4.5"]
  })
}

// Presses each key, and then leaves the field, as a person does.
fn key_in(tab: BrowserTab, label: Str, text: Str) {
  tab.type(label, "")
  for key in text.chars { tab.press_in(label, "{key}") }
  tab.press("tab")
  expect tab.value(label) == text
}

test "a fence, a claim, a break and its correction are keyed in with commas" {
  set_time_limit(2m)
  play(() => {
    tab = open_in(each("se", "en", "nb"), "/")
    tab.click("Add a fence")
    tab.type("Name", "South")
    key_in(tab, "First mark (km)", "0,5")
    key_in(tab, "Last mark (km)", "21,5")
    tab.click("Add a landmark")
    tab.type("Landmark 1", "Ford")
    key_in(tab, "Mark of landmark 1", "9,5")
    expect not tab.overflows_horizontally(css("dialog"))  // This also has Chromium run the test.
    tab.click("Add fence")

    tab.click("Claim a stretch")
    key_in(tab, "From km", "10,2")
    key_in(tab, "To km", "12")
    expect tab.texts(css("dialog output")) == ["1.8 km"]
    tab.click("Claim it")
    expect tab.texts(css(".claims strong")) == ["South, km 10.2–12"]

    tab.click("Report a break")
    key_in(tab, "At km", "7,3")
    tab.click("Send report")
    tab.click("Correct South, km 7.3")
    expect tab.value("At km") == "7.3"
    tab.type("At km", "7,4")
    tab.press_in("At km", "enter")
    expect saved_marks(signed_in("admin")) == [0.5, 21.5, 10.2, 12, 9.5, 7.4]
  })
}

// `opens` and `saves` are the buttons of its form.
table Entry      | opens: Str            | label: Str           | saves: Str {
  patrol_from    | "Log a patrol"        | "From km"            | "Save patrol"
  patrol_to      | "Log a patrol"        | "To km"              | "Save patrol"
  claim_from     | "Claim a stretch"     | "From km"            | "Claim it"
  claim_to       | "Claim a stretch"     | "To km"              | "Claim it"
  new_break      | "Report a break"      | "At km"              | "Send report"
  correction     | "Correct North, km 3" | "At km"              | "Save"
  new_first_mark | "Add a fence"         | "First mark (km)"    | "Add fence"
  new_last_mark  | "Add a fence"         | "Last mark (km)"     | "Add fence"
  new_landmark   | "Add a fence"         | "Mark of landmark 1" | "Add fence"
  first_mark     | "Edit fence"          | "First mark (km)"    | "Save"
  last_mark      | "Edit fence"          | "Last mark (km)"     | "Save"
  landmark       | "Edit fence"          | "Mark of landmark 1" | "Save"
}

// Opens its form, and fills in the rest of that with whole kilometers.
fn Entry.open(self, leader: TestClient, language: Str) -> BrowserTab {
  north = add_fence(leader)
  if self is :correction { _ = report_break(leader, north, 3, on: 0) }
  tab = open_in(language, if @opens == "Add a fence" { "/" } else { "/fences/{north}" })
  tab.click(@opens)
  if self is :new_landmark | :landmark { tab.click("Add a landmark") }
  fillers = [
    ("From km", "0"), ("To km", "20"), ("Name", "South"), ("Last mark (km)", "20"),
    ("Landmark 1", "Gate"),
  ]
  for (label, text) in fillers {
    if tab.is_visible(label) { tab.type(label, text) }
  }

  tab
}

fn saved_marks(leader: TestClient) -> List<Mark> {
  var marks = List<Mark>()
  for fence in leader.send(Server.status.all()) {
    for part in fence.pieces.map(it => it.stretch) + fence.claims.map(it => it.stretch) {
      marks.extend([part.start, part.end])
    }

    marks.append(fence.details.landmarks.map(it => it.at))
    marks.append(fence.open_breaks.map(it => it.facts.damage.at))
  }

  marks
}

// German groups thousands by a point, and English by a comma. No browser knows numbers in Lule
// Sami.
type Language = en | nb | de | se | smj

test "every field for a mark takes a comma or a point in any language, and nothing finer than 100 m" {
  set_time_limit(5m)
  play(() => {
    (leader, entry) = (signed_in("admin"), Entry.all[each(0..Entry.all.size)])
    tab = entry.open(leader, each("en", "de", "se"))
    at_first = saved_marks(leader)
    for wrong in ["1,55", "1.55", "1,5,5", "1.5,5", "0,005", "1000", ",", ""] {
      tab.type(entry.label, wrong)
      tab.click(entry.saves)
      expect tab.attribute(entry.label, "aria-invalid") == "true"
      expect tab.count(css(".field-error")) == 1 and saved_marks(leader) == at_first
    }

    tab.type(entry.label, each("7,3", "7.3"))
    tab.click(entry.saves)
    expect saved_marks(leader).has(7.3)
  })
}

type Tenths = Int where 1 <= it <= 9999

test "the preview follows any mark, however it's written" (
  language: Language,
  marks: [(Tenths, Bool); 4],
) {
  play(() => {
    tab = open_in(language.name, "/fences/{add_fence(signed_in("admin"), "North", 999.9)}")
    tab.click("Log a patrol")
    tab.type("From km", "0,0")
    for (tenths, has_comma) in marks {
      typed = "{tenths / 10}{if has_comma { "," } else { "." }}{tenths % 10}"
      tab.type("To km", typed)
      expect tab.texts(css("dialog output")) == ["{Km.units(tenths)} km".replace(".0", "")]
      expect tab.value("To km") == typed
      tab.type("To km", "{typed}1")
      expect tab.count(css("dialog output")) == 0
    }
  })
}
