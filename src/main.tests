// Scenes run the real main on a simulated network, disk and clock.
import test_tabs { BrowserTab, css, open_tab }
import server/scenarios
import ./account { joined }  // so that stet eval has these
import ./fixtures { bookmark_field, choose, note_chapter_field, text_field }

// Put any settings that the server needs here, as in "LIMIT=5".
pub fn usual_settings() -> List<Text> {
  [
    "ADMIN_EMAIL=admin@example.com",
    "ADMIN_PASSWORD=a-password",
    "SMTP={scenarios.mail_relay_address("smtp")}",
    "MAIL_FROM=app@example.com",
    "SITE_URL=https://app.example",
  ]
}

// Starts the server and runs a scene.
pub fn play(scene: fn()) { scenarios.run(main, settings: usual_settings(), scene) }

fn move_bookmark(tab: BrowserTab, to: Int) {
  tab.click("Move my bookmark")
  tab.type(bookmark_field, "{to}")
  tab.click("Move it")
}

test "the example in README.md runs as it's shown" with scenarios, test_tabs {
  play(() => {
    tab = open_tab("/")
    account.sign_in_by_form(tab, "admin", "a-password")
    tab.click("Describe the book")
    tab.type("Title", "The Salt Road")
    tab.type("Author", "Marit Vik")
    tab.type("Number of chapters", "40")
    tab.click("Save")
    move_bookmark(tab, 12)

    tab.click("Write a note")
    tab.type("Name", "Aksel")
    tab.type(text_field, "Drowned in the storm.")
    tab.type(note_chapter_field, "3")
    tab.click("Add to the guide")
    choose(tab, "Drowned in the storm.", "Write what replaces it")
    tab.type(text_field, "Fled to the mainland.")
    tab.type(note_chapter_field, "8")
    tab.click("Add to the guide")

    tab.click("Guide")
    move_bookmark(tab, 2)
    expect tab.is_visible("No notes up to chapter 2") and not tab.screen().contains("Aksel")
    for (bookmark, gist) in [(5, "Drowned in the storm."), (8, "Fled to the mainland.")] {
      move_bookmark(tab, bookmark)
      expect tab.texts(css("h3")) == ["Aksel"] and tab.texts(css(".gist")) == [gist]
    }

    tab.click("Aksel")
    tab.click("What we used to believe")
    expect tab.texts(css(".earlier-beliefs .story")) == ["Drowned in the storm."]
  })
}
