// The day: a lane for the boat and one for each team, and the boat's calls.
import icons { Icon }
import ../briefing { about_last_chances, voyage_briefing }
import ../calls { calls_of, legs_of }
import ../candidates { has_too_many, max_candidates }
import ../clock { length_of, time_of }
import ../figures { megawatt_hours }
import ../last_chance { last_chance_of }
import ../no_voyage { why_no_voyage }
import ../proposal { Proposal }
import ../span { Span }
import ../state/current
import ../state/planning
import ../voyage { Team, Voyage }
import ./copying { copy_briefing }
import ./lane { Block, Lane, StageBlocks }
import ./lane_panel { LanePanel, NoRows, PanelFooter }
import ./margins { MarginBadge, SailingWarning }

pub view DayPanel() {
  figures = if planning.proposal is none { "" } else { "Energy saved" }

  <LanePanel id="day" class="day-panel" title="The day" figures={figures}>
    if planning.proposal is some(proposal) {
      <BoatLane proposal={proposal}/>
      <ol class="teams">
        for team in proposal.voyage.teams_by_climb() key team.job.id {
          <TeamLane team={team} voyage={proposal.voyage}/>
        }
      </ol>
      <Calls voyage={proposal.voyage}/>
      <Notes voyage={proposal.voyage}/>
    } else {
      why = why_no_voyage(current.choices)
      if why == :still_planning {
        <NoRows class="no-day planning" role="status">
          <span class="spinner"></span>{why.in_the_panel()}
        </NoRows>
      } else {
        <NoRows class="no-day">{why.in_the_panel()}</NoRows>
      }
    }
  </LanePanel>
}

view BoatLane(proposal: Proposal) {
  (voyage, setup) = (proposal.voyage, current.setup)
  at_sea = Span { start: voyage.departure(), end: voyage.home() }

  <div class="track boat-lane">
    <span class="name">
      <Icon name={icons.ship}/>
      <span>
        <strong>{setup.boat.name}</strong>
        <small>
          <span class="day-times">
            "{at_sea.text()} · {length_of(voyage.time_at_sea())} at sea"
          </span>
          if proposal.sailing_margin < proposal.margin {
            <SailingWarning departure={voyage.departure()} percent={proposal.sailing_margin}/>
          }
        </small>
      </span>
    </span>
    <Lane>
      <Block class="afloat" span={at_sea}/>
      for leg in legs_of(voyage, setup) key leg.start {
        <Block class="leg" data-activity="sailing" span={leg} data-tip="Under way, {leg.text()}"/>
      }
      for call in calls_of(voyage) {
        <Block
          class="leg"
          data-activity={if call.transfer == :on { "climbing" } else { "leaving" }}
          span={call.span()}
          data-tip="{call.label(voyage)}, {call.span().text()}"
        />
      }
    </Lane>
    <span class="figures">
      <strong class="day-saved">{megawatt_hours(voyage.kwh_saved(setup.days_to_next))}</strong>
      <MarginBadge percent={proposal.margin}/>
    </span>
  </div>
}

view TeamLane(team: Team, voyage: Voyage) {
  (job, plan) = (team.job, team.plan)
  latest = last_chance_of(team, voyage, current.setup)
  in_hand = latest - plan.leaving()

  <li class="track">
    <span class="name">
      <Icon name={icons.hard_hat}/>
      <span>
        <strong class="day-job">{job.title}</strong>
        <small>"{job.turbine} · {job.hands} technicians"</small>
      </span>
    </span>
    <Lane>
      <Block class="afloat" span={Span { start: plan.climbing(), end: plan.off() }}/>
      for i, stage in current.setup.trip(job) key i {
        if 0 < i < plan.bookings.size - 1 {
          <StageBlocks stage={stage} booking={plan.bookings[i]}/>
        }
      }
      <Block
        class="latest"
        span={Span { start: latest, end: latest }}
        data-tip="Last chance to leave, {time_of(latest)}"
      />
    </Lane>
    <small class="figures">
      <span class="chance">"Last chance " <strong>{time_of(latest)}</strong></span>
      <span class="in-hand" class.alarm={in_hand == 0}>
        if in_hand == 0 { "No time in hand" } else { "{length_of(in_hand)} in hand" }
      </span>
    </small>
  </li>
}

view Calls(voyage: Voyage) {
  <ol class="calls" aria-label="The boat's calls">
    <li data-activity="sailing"><strong>{time_of(voyage.departure())}</strong> " Sail"</li>
    for call in calls_of(voyage) {
      <li data-activity={if call.transfer == :on { "climbing" } else { "leaving" }}>
        <strong>{time_of(call.start)}</strong> " {call.label(voyage)}"
      </li>
    }
    <li data-activity="sailing"><strong>{time_of(voyage.home())}</strong> " Home"</li>
  </ol>
}

view Notes(voyage: Voyage) {
  <PanelFooter class="day-notes">
    if has_too_many(current.choices) {
      <p class="too-many">
        "More than {max_candidates} jobs could be in the day, and only the first {max_candidates} count. Leave some out to let others in."
      </p>
    }
    <button
      class="small primary"
      on.click={
        await copy_briefing(
          dating => voyage_briefing(voyage, current.setup, current.worsening, dating)
        )
      }
    >
      <Icon name={icons.clipboard_list}/>"Copy the day's briefing"
    </button>
    <small>"Upright lines mark the last chances to leave. {about_last_chances}"</small>
  </PanelFooter>
}
