// Desks that earlier versions saved. They're written out by hand, so that they don't change with
// the code.
import test_tabs { BrowserTab, css }
import ./page_helpers {
  advice_on, briefing_on, charted, day_briefing_on, day_shows, is_day_of, listed, open_job,
  open_saved,
}

with test_tabs

// This is in the layout of saved/0001, which had no date. The wind is drawn up to 12 m/s at 08:00.
fn undated_save() -> Text {
  calm = `{"wind":5.0,"waves":1.0}`
  hours = List.filled_by(24, hour => if hour == 8 { `{"wind":12.0,"waves":1.0}` } else { calm })
  `{"forecast":{"hours":[`
    + hours.join(",")
    + `]},"fleet":[{"name":"Test","knots":20,"limits":{"sailing":{"wind":18.0,"waves":2.5},"climbing":{"wind":15.0,"waves":1.5},"lifting":{"wind":10.0,"waves":1.8},"inside":{"wind":17.0,"waves":3.0},"outside":{"wind":8.0,"waves":2.8},"leaving":{"wind":16.0,"waves":1.2}}}],"chosen_boat":0,"crew":{"hands":2,"skills":["mechanical"]},"shift":{"start":6,"end":12},"days_to_next":5,"backlog":{"jobs":[{"id":1,"title":"Her own job","turbine":"A01","miles":20,"percent_lost":100,"hands":2,"skills":["mechanical"],"work":[{"name":"Work","activity":"inside","length":4,"can_pause":false}]}],"next_id":2}}`
}

test "a desk that was saved without a date keeps its entries, and warns until it's given one" {
  tab = open_saved(undated_save())
  expect listed(tab) == ["Her own job"]
  expect charted(tab, "wind")[7..10] == ["5.0", "12.0", "5.0"]
  expect tab.value("Date") == "" and tab.texts(css(".date-name")) == ["No date yet"]
  expect tab.is_visible("1 of 1 job fits this forecast")
  expect advice_on(tab).starts_with("This forecast has no date")
  open_job(tab, "Her own job")
  expect briefing_on(tab)[..3] == [advice_on(tab), "", "A01: Her own job (Test)"]

  // Another entry doesn't date it.
  tab.click("Rigging")
  tab.reload()
  expect advice_on(tab).starts_with("This forecast has no date")
  tab.type("Date", "2027-03-02")
  expect advice_on(tab).starts_with("Best: “Her own job”")
  expect tab.is_visible("1 of 1 job fits tomorrow")
}

// This is in the layout of saved/0002, which had no miles across, counts of holders or marks to
// leave a job out. Its date has passed.
fn open_older_desk() -> BrowserTab {
  limit = `{"wind":15,"waves":1.5}`
  limits = ["sailing", "climbing", "lifting", "inside", "outside", "leaving"].map(
    activity => "\"{activity}\":{limit}"
  )
  hours = List.filled(24, `{"wind":5,"waves":1}`)
  parts: List<Text> = [
    `{"forecast":{"hours":[`,
    hours.join(","),
    `]},"date":"2027-02-27",`,
    `"fleet":[{"name":"Petrel","knots":20,"limits":{`,
    limits.join(","),
    `}}],"chosen_boat":0,`,
    `"crew":{"hands":5,"skills":["mechanical","rigging"]},"shift":{"start":7,"end":15},`,
    `"days_to_next":4,"backlog":{"jobs":[{"id":13,"title":"Her own job","turbine":"F01","miles":20,`,
    `"percent_lost":100,"hands":2,"skills":["rigging"],"work":[{"name":"Work","activity":"inside",`,
    `"length":4,"can_pause":false}]}],"next_id":14}}`,
  ]
  open_saved(parts.join(""))
}

test "an older desk opens with its entries and the starting values, and its day is drawn" {
  tab = open_older_desk()
  expect tab.count(css(".alert")) == 0 and tab.is_checked("Petrel")
  expect [
    "Technicians", "Sail from", "Home by", "Days to next trip", "Miles across",
    "How many hold Mechanical", "How many hold Rigging",
  ].map(field => tab.value(field)) == ["5", "7", "15", "4", "3", "1", "1"]
  expect tab.count(css(".left-out")) == 0
  expect is_day_of(tab, ["Her own job"]) and day_shows(tab, ".day-saved") == "384 MWh"
  warning = advice_on(tab)
  expect warning.starts_with("This forecast was for Saturday 27 February, which has passed.")
  expect day_briefing_on(tab)[0] == warning
}
