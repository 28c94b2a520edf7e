import test_tabs { css, open_tab }
import ../page_helpers { day_shows, listed, pitch_motor, slip_ring }

with test_tabs

test "each boat says how many jobs it could do, and choosing it lists those" {
  tab = open_tab("/")
  expect tab.texts(css(".boat .count")) == ["9 jobs", "9 jobs", "5 jobs"]
  tab.click("Fast launch")
  expect tab.count(css("#fits .title")) == 5
  expect tab.texts(css("#forecast .limit"))[2] == "≤ 9.0 m/s · 1.1 m"
  tab.click("Undo")
  expect tab.is_checked("Catamaran") and not tab.is_checked("Fast launch")
}

test "a skill brings its jobs onto the list, and takes them off again" {
  tab = open_tab("/")
  tab.click("High voltage")
  expect listed(tab)[..2] == [pitch_motor, "Remake the cable joint"]
  tab.click("Electrical")
  expect tab.texts(css("#left-off .reason")).count(reason => reason == "Needs electrical") == 4
}

test "two technicians can only do the jobs for two" {
  tab = open_tab("/")
  tab.type("Technicians", "2")
  expect tab.count(css("#fits .title")) == 5
  expect tab.texts(css("#left-off .reason"))[0] == "Needs 3 technicians"
}

test "a short shift leaves only the job that takes no longer" {
  tab = open_tab("/")
  tab.type("Sail from", "09:00")
  tab.type("Home by", "13:00")
  expect listed(tab) == [slip_ring]
  expect tab.texts(css("#fits .times")) == ["09:00–13:00"]
}

test "the wait for the next trip scales what's saved, and nonsense is turned down" {
  tab = open_tab("/")
  tab.type("Days to next trip", "1")
  tab.press("enter")
  expect tab.texts(css("#fits .saved"))[..2] == ["96.0 MWh", "63.6 MWh"]
  for nonsense in ["0", "91", "soon", ""] {
    tab.type("Days to next trip", nonsense)
    tab.press("tab")
    expect tab.texts(css("#fits .saved"))[0] == "96.0 MWh"
    expect tab.value("Days to next trip") == "1"
  }
}

test "the miles across start at 3, go from 1 to 30, and can be undone" {
  tab = open_tab("/")
  for (typed, kept) in [("0", "3"), ("31", "3"), ("", "3"), ("30", "30"), ("1", "1")] {
    tab.type("Miles across", typed)
    tab.press("tab")
    expect tab.value("Miles across") == kept
  }

  tab.click("Undo")
  expect tab.value("Miles across") == "30"
}

test "each skill aboard has a count from 1 to 12, which starts at 1 and can be undone" {
  tab = open_tab("/")
  expect tab.count(css(".holders select")) == 5
  tab.click("High voltage")
  expect tab.value("How many hold High voltage") == "1"
  expect tab.count(css("[aria-label='How many hold High voltage'] option")) == 12
  tab.type("How many hold Rigging", "12")
  expect (tab.value("How many hold Rigging"), tab.value("How many hold Electrical")) == ("12", "1")
  tab.click("Undo")
  expect tab.value("How many hold Rigging") == "1"
}

test "a skill's count is hidden while the skill is unticked, and is kept through a reload" {
  tab = open_tab("/")
  tab.click("Settled")
  tab.type("Home by", "12:00")
  tab.type("How many hold Electrical", "2")
  expect day_shows(tab, ".day-saved") == "536 MWh"
  tab.click("Electrical")
  expect tab.is_visible("No job fits tomorrow") and not tab.is_visible("How many hold Electrical")
  tab.reload()
  tab.click("Electrical")
  expect tab.value("How many hold Electrical") == "2" and day_shows(tab, ".day-saved") == "536 MWh"
}

test "on a phone, a link above the forecast sums up the boat, the crew and the shift" {
  (tab, link) = (open_tab("/"), css(".setup-link span"))
  tab.resize(390, 800)
  expect tab.texts(link) == ["Catamaran · crew of 4 · 06:00–20:00"]
  expect tab.bounding_box(link).y < tab.bounding_box(css("#forecast")).y
  tab.click("Fast launch")
  tab.type("Technicians", "5")
  tab.type("Home by", "18:00")
  expect tab.is_visible(link) and tab.texts(link) == ["Fast launch · crew of 5 · 06:00–18:00"]
  tab.resize(1280, 800)
  expect not tab.is_visible(link)
}
