// How a kilometer mark is typed.
import test_tabs { BrowserTab, css, open_blank_tab }
import server/scenarios
import ./account { sign_in_by_form, signed_in }
import ./helpers { add_fence }
import ./main { play }
import ./patrols

with scenarios, test_tabs

// Opens a screen as the first leader.
fn open_in(language: Str, address: Str) -> BrowserTab {
  tab = open_blank_tab()
  tab.set_language(language)
  tab.visit(address)
  sign_in_by_form(tab, "admin", "a-password")
  tab
}

test "a patrol from 1,5 to 4.5 is saved as km 1.5–4.5" {
  play(() => {
    leader = signed_in("admin")
    tab = open_in(each("se", "en", "nb"), "/fences/{add_fence(leader)}")
    tab.click("Log a patrol")
    tab.type("From km", "1,5")
    tab.type("To km", "4.5")
    tab.click("Save patrol")
    expect tab.texts(css(".field-error")) == []
    expect leader.send(Server.patrols.list()).map(it => it.stretch.label()) == ["km 1.5–4.5"]
  })
}
