// Each thing that the lead can enter: how it's done on the page, and what it does to the desk.
import test_tabs { BrowserTab, css }
import ./desk { Desk }
import ./helpers { conditions_of, date_of, desk_for, job_with }
import ./job { Boat, Skill }
import ./page_helpers { begin_edit, hours_grid, open_job, point_at_wind }

pub type Form = no_form | sheet | boat | job

pub table Entry | form: Form {
  drawn_wind    | :no_form
  date          | :no_form
  typed_wind    | :sheet
  typed_waves   | :sheet
  boat_name     | :boat
  knots         | :boat
  wind_limit    | :boat
  waves_limit   | :boat
  chosen_boat   | :no_form
  crew_size     | :no_form
  crew_skill    | :no_form
  other_skill   | :no_form
  holders       | :no_form
  miles_across  | :no_form
  shift_start   | :no_form
  shift_end     | :no_form
  days          | :no_form
  title         | :job
  turbine       | :job
  miles         | :job
  output_lost   | :job
  job_hands     | :job
  job_skill     | :job
  other_need    | :job
  stages        | :job
  left_out      | :no_form
  removed_job   | :no_form
}

pub fn Entry.needs_save(self) -> Bool { @form is :boat | :job }

pub fn first_desk() -> Desk {
  var desk = desk_for(conditions_of("......"), [job_with(1, :inside, 4), job_with(2, :inside, 4)])
  desk.fleet.push(Boat { ..desk.fleet[0], name: "Spare" })
  desk
}

fn with_skill(skills: [Skill], added: Skill) -> List<Skill> {
  Skill.all.filter(skill => skill == added or skills.has(skill))
}

// What each entry should do to a desk.
pub fn desk_with(entries: [Entry]) -> Desk {
  var desk = first_desk(), job = copy desk.backlog.jobs[0]
  for entry in entries {
    match entry {
      :drawn_wind => desk.forecast.hours[11].wind = 12
      :date => desk.date = date_of("2027-03-05")
      :typed_wind => desk.forecast.hours[0].wind = 9
      :typed_waves => desk.forecast.hours[0].waves = 2
      :boat_name => desk.fleet[0].name = "Petrel"
      :knots => desk.fleet[0].knots = 30
      :wind_limit => desk.fleet[0].limits.lifting.wind = 7
      :waves_limit => desk.fleet[0].limits.lifting.waves = 1
      :chosen_boat => desk.chosen_boat = 1
      :crew_size => desk.crew.hands = 5
      :crew_skill => desk.crew.skills = with_skill(desk.crew.skills, :rigging)
      :other_skill => desk.crew.skills = with_skill(desk.crew.skills, :electrical)
      :holders => desk.crew.holders.mechanical = 2
      :miles_across => desk.miles_across = 7
      :shift_start => desk.shift.start = 5
      :shift_end => desk.shift.end = 14
      :days => desk.days_to_next = 9
      :title => job.title = "Renamed"
      :turbine => job.turbine = "F09"
      :miles => job.miles = 15
      :output_lost => job.percent_lost = 80
      :job_hands => job.hands = 3
      :job_skill => job.skills = with_skill(job.skills, :rigging)
      :other_need => job.skills = with_skill(job.skills, :electrical)
      :stages => job.work[0].length = 2
      :left_out => job.is_left_out = true
      :removed_job => desk.backlog.remove(2)
    }
  }

  desk.backlog.update(job)
  desk
}

// Makes the entry on the page, short of pressing Save. `meanwhile` runs once it has been begun.
pub fn enter(tab: BrowserTab, entry: Entry, meanwhile: fn()) {
  match entry.form {
    :no_form => {}
    :sheet => tab.click("Type or paste")
    :boat => tab.click("Speed and limits")
    :job => begin_edit(tab, "Job 1")
  }

  if entry == :drawn_wind {
    point_at_wind(tab, 11.0, 12.0)
    tab.pointer_down()
  }

  if entry == :left_out { open_job(tab, "Job 1") }
  if entry == :removed_job { open_job(tab, "Job 2") }
  if entry == :typed_waves { tab.press_in(hours_grid, "right") }
  meanwhile()
  match entry {
    :drawn_wind => tab.pointer_up()
    :date => tab.type("Date", "2027-03-05")
    :typed_wind => tab.paste(hours_grid, "9")
    :typed_waves => tab.paste(hours_grid, "2")
    :boat_name => tab.type("Boat's name", "Petrel")
    :knots => tab.type("Speed in knots", "30")
    :wind_limit => tab.type("Lifting: wind limit", "7")
    :waves_limit => tab.type("Lifting: waves limit", "1")
    :chosen_boat => tab.click("Spare")
    :crew_size => tab.type("Technicians", "5")
    :crew_skill => tab.click("Rigging")
    :other_skill => tab.click("Electrical")
    :holders => tab.type("How many hold Mechanical", "2")
    :miles_across => {
      tab.type("Miles across", "7")
      tab.press("enter")
    }
    :shift_start => tab.type("Sail from", "05:00")
    :shift_end => tab.type("Home by", "14:00")
    :days => {
      tab.type("Days to next trip", "9")
      tab.press("enter")
    }
    :title => tab.type("Job", "Renamed")
    :turbine => tab.type("Turbine", "F09")
    :miles => tab.type("Nautical miles out", "15")
    :output_lost => tab.type("Percent of output lost", "80")
    :job_hands => tab.type("Technicians needed", "3")
    :job_skill => tab.click(css("dialog label", text: "Rigging"))
    :other_need => tab.click(css("dialog label", text: "Electrical"))
    :stages => tab.type("Stage 1: length", "30 min")
    :left_out => tab.click("Leave out")
    :removed_job => tab.click("Remove job")
  }
}
