// The boat, the crew and the shift.
import icons { Icon }
import ../clock { hours_in_day, time_of_hour }
import ../job { Boat, Days, MilesAcross, Skill, max_hands, min_hands }
import ../margin { fits }
import ../merge { merged_skills }
import ../setup { Setup }
import ../state/current
import ../state/saving
import ./boat_dialog { BoatDialog }
import ./skill_chips { SkillChips }

pub view SetupPanels() {
  <aside id="setup" aria-label="Boat, crew and shift"><BoatPanel/><CrewPanel/><ShiftPanel/></aside>
}

// On a narrow screen the panels are below the list, so this sums them up and leads to them.
pub view SetupLink() {
  setup = current.setup

  <a class="panel setup-link" href="#setup">
    <span>
      "{setup.boat.name} · crew of {setup.crew.hands} · {time_of_hour(setup.shift.start)}–{time_of_hour(setup.shift.end)}"
    </span>
    <strong>"Change"</strong>
  </a>
}

view BoatPanel() {
  var editing: Size? = none

  fn set_miles_across(miles: MilesAcross) { saving.change(desk => desk.miles_across = miles) }

  <section class="panel">
    <h2><Icon name={icons.ship}/>"Boat"</h2>
    <div class="boats" role="radiogroup" aria-label="Boat">
      for position, boat in saving.desk.fleet key position {
        <BoatChoice position={position} boat={boat}/>
      }
    </div>
    <button on.click={@editing = saving.desk.chosen_boat}>
      <Icon name={icons.sliders_horizontal}/>"Speed and limits"
    </button>
    if @editing is some(position) {
      <BoatDialog position={position} on.close={@editing = none}/>
    }
    <label class="inline">
      "Miles across"
      <input
        inputmode="numeric"
        value={saving.desk.miles_across}
        on.change={set_miles_across(value)}
      />
    </label>
    <small>
      "A hop between turbines is taken to be this, plus the difference in their miles from harbor."
    </small>
  </section>
}

view BoatChoice(position: Size, boat: Boat) {
  live with_this_boat = Setup { ..current.setup, boat }
  live count = current.backlog.count(job => fits(job, @with_this_boat))

  <label class="boat">
    <input
      type="radio"
      name="boat"
      aria-label={boat.name}
      checked={saving.desk.chosen_boat == position}
      on.change={saving.change(desk => desk.chosen_boat = position)}
    />
    <span>
      <strong>{boat.name}</strong>
      <small>"{boat.knots} kn · boards in {boat.limits.climbing.waves} m"</small>
    </span>
    <small class="count">{@count.with_noun("job", "jobs")}</small>
  </label>
}

view CrewPanel() {
  crew = saving.desk.crew

  <section class="panel">
    <h2><Icon name={icons.hard_hat}/>"Crew"</h2>
    <label class="inline">
      "Technicians"
      <select value={Int(crew.hands)} on.change={saving.change(desk => desk.crew.hands = value)}>
        for hands in min_hands..=max_hands { <option value="{hands}">{hands}</option> }
      </select>
    </label>
    <SkillChips
      legend="Skills aboard"
      skills={crew.skills}
      on.pick={saving.change(
        desk => desk.crew.skills = merged_skills(crew.skills, value, desk.crew.skills)
      )}
    />
    if not crew.skills.is_empty() {
      <fieldset class="holders">
        <legend>"How many hold each"</legend>
        for skill in Skill.all.filter(skill => crew.skills.has(skill)) {
          <HoldersField skill={skill}/>
        }
      </fieldset>
    }
  </section>
}

view HoldersField(skill: Skill) {
  <label class="inline">
    {skill.label}
    <select
      aria-label="How many hold {skill.label}"
      value={Int(saving.desk.crew.holders.of(skill))}
      on.change={saving.change(desk => desk.crew.holders.set(skill, value))}
    >
      for count in 1..=max_hands { <option value="{count}">{count}</option> }
    </select>
  </label>
}

view ShiftPanel() {
  // Another tab may only just have moved the other end past this hour.
  fn set_start(hour: Int) {
    saving.change(desk => if hour < desk.shift.end { desk.shift.start = hour })
  }

  fn set_end(hour: Int) {
    saving.change(desk => if hour > desk.shift.start { desk.shift.end = hour })
  }

  fn set_days(days: Days) { saving.change(desk => desk.days_to_next = days) }

  shift = saving.desk.shift

  <section class="panel">
    <h2><Icon name={icons.clock}/>"Shift"</h2>
    <label class="inline">
      "Sail from"
      <select value={shift.start} on.change={set_start(value)}>
        for hour in 0..shift.end { <option value="{hour}">{time_of_hour(hour)}</option> }
      </select>
    </label>
    <label class="inline">
      "Home by"
      <select value={shift.end} on.change={set_end(value)}>
        for hour in shift.start + 1..=hours_in_day {
          <option value="{hour}">{time_of_hour(hour)}</option>
        }
      </select>
    </label>
    <label class="inline">
      "Days to next trip"
      <input inputmode="numeric" value={saving.desk.days_to_next} on.change={set_days(value)}/>
    </label>
    <small>
      "A job saves what its fault would cost until then, less what's lost while the turbine is stopped for the work."
    </small>
  </section>
}
