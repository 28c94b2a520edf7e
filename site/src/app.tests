import test_tabs { css, open_tab }

with test_tabs

test "the jobs that fit are ranked by the energy that they save" {
  tab = open_tab("/")
  expect tab.is_visible("9 of 12 jobs fit tomorrow")
  expect tab.texts(css("#fits .title"))[..3]
    == ["Swap the pitch motor", "Reset the tripped converter", "Mend the hydraulic leak"]

  // Six days at 4 MW is 576 MWh. The converter costs 70% of that, and its 3 h stop gives up 3.6.
  expect tab.texts(css("#fits .saved"))[..3] == ["576 MWh", "400 MWh", "309 MWh"]
  expect tab.texts(css("#fits .saved")).last() == "60.3 MWh"
}

test "the other jobs say what stops them, with the most valuable first" {
  tab = open_tab("/")
  expect tab.texts(css("#left-off .reason"))
    == ["Needs high voltage", "Couldn't leave the turbine", "No window for work outside"]
}

test "the advice follows the slider" {
  tab = open_tab("/")
  expect tab.texts(css(".advice")) == [
    "Best: “Swap the pitch motor” at B07, sailing at 07:30 to save 576 MWh. It's fragile. A safer bet: “Reset the tripped converter” at A03.",
  ]
  tab.type("Percent worse than forecast", "12")
  expect tab.is_visible("6 of 12 jobs fit if it's 12% worse")
  expect tab.has_text(css(".advice"), "Best: “Reset the tripped converter” at A03")
}

test "nothing runs off the side, from a phone to a wide screen" {
  tab = open_tab("/")
  tab.click(css(".title", text: "Swap the pitch motor"))
  for width in [360, 820, 1200, 1600] {
    tab.resize(width, 800)
    expect not tab.overflows_horizontally(css("html"))

    // A job's lane is only true if it lines up with the hours of the forecast.
    chart = tab.bounding_box(css("[data-measure=wind] .lane"))
    row = tab.bounding_box(css(".job.open .summary .lane"))
    expect (chart.x - row.x).abs() < 0.5 and (chart.width - row.width).abs() < 0.5
  }
}

test "random clicking and typing never breaks the page" {
  set_time_limit(120s)
  open_tab("/").run_random_steps(150)
}
