import test_tabs { css, role, wait }
import ./visitor { figures, open_page, standing_at }

with test_tabs

test "a ready-made bolt puts the listener where it sounds as its button says" {
  tab = open_page()
  tab.click("Crack")
  expect tab.texts(css("h2")) == ["A crack"] and standing_at(tab) == -1000
  expect tab.is_visible("Stop")
  tab.click("Rumble")
  expect tab.texts(css("h2")) == ["A rumble"]
}

test "each surprise is a new one" {
  tab = open_page()
  tab.click("Surprise")
  first = figures(tab)
  tab.click("Surprise")
  expect figures(tab) != first
}

test "a button that's only an icon on a narrow screen says what it does" {
  tab = open_page()
  tab.resize(800, 800)
  tab.hover("Save sound")
  wait(500ms)
  expect tab.texts(role(:tooltip)) == ["Save this thunder as a WAV file"]
}
