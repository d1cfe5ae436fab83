// Follows the example in README.md, step by step and in one tab. Change the two together.
import test_tabs { BrowserTab, css, open_tab }
import server/scenarios
import ./account { join_by_form, sign_in_by_form }
import ./main { play }
import ./studio { sleeve }

fn sign_out(tab: BrowserTab) {
  tab.click("Account menu")
  tab.click("Sign out")
}

fn switch_to(tab: BrowserTab, name: Str) {
  sign_out(tab)
  sign_in_by_form(tab, name, "a-password")
}

test "README's example goes from an empty archive to an accepted claim" with scenarios, test_tabs {
  play(() => {
    tab = open_tab("/")
    sign_in_by_form(tab, "archivist", "a-password")
    tab.click("Sessions")
    tab.click("Enter a session")
    tab.type("Title", "Last Bus")
    tab.type("Year", "1968")
    tab.type("Songs, one on each line", "Hold Your Corner")
    tab.click("Save session")

    for (name, instrument) in [("Winston Blakely", "Drums"), ("Gladys Reid", "Piano")] {
      tab.click("Add a known credit")
      tab.type("Musician", name)
      tab.type("Instrument", instrument)
      tab.click("Songs not known")
      tab.click("Save credit")
    }

    for (name, called) in [
      ("winston", "Winston Blakely"), ("gladys", "Gladys Reid"), ("delroy", "Delroy Grant"),
    ] {
      sign_out(tab)
      join_by_form(tab, name, called)
    }

    for target in ["Sessions", "Last Bus", "I played on this session"] { tab.click(target) }
    tab.type("What did you play?", "Bass")
    tab.click("1\u{a0}“Hold Your Corner”")
    tab.click("Send my claim")

    switch_to(tab, "archivist")
    tab.click("Names")
    for name in ["Winston Blakely", "Gladys Reid"] {
      tab.click("Match {name}")
      tab.click("Match them")
    }

    for witness in ["winston", "gladys"] {
      switch_to(tab, witness)
      tab.click("Confirm")
      tab.click("Send my answer")
    }

    switch_to(tab, "archivist")
    expect tab.is_visible("Ready (1)") and tab.is_visible("Ready for a decision")
    for target in ["Delroy Grant", "Accept Delroy Grant's claim", "Add the credit", "Last Bus"] {
      tab.click(target)
    }

    expect tab.texts(css("[aria-label=Credits] strong"))
      == ["Winston Blakely", "Delroy Grant", "Gladys Reid"]
    expect sleeve(tab)[0] == "1. Hold Your Corner: Delroy Grant, bass"
  })
}
