import ../job { Skill }

// Sends the whole list each time that a skill is ticked or unticked.
pub view SkillChips(legend: Str, skills: [Skill], on.pick: List<Skill>) {
  fn set(skill: Skill, is_ticked: Bool) {
    on.pick(Skill.all.filter(other => if other == skill { is_ticked } else { skills.has(other) }))
  }

  <fieldset class="chips">
    <legend>{legend}</legend>
    for skill in Skill.all {
      <label>
        <input type="checkbox" checked={skills.has(skill)} on.change={set(skill, checked)}/>
        {skill.label}
      </label>
    }
  </fieldset>
}
