// The listed jobs that the voyage may be made of.
import ./plan { is_safe }
import ./setup { Setup }
import ./shortlist { Choice, is_best }
import ./voyage { Voyage }

pub const max_candidates = 20

pub fn is_wanted(choice: Choice) -> Bool { choice.kwh_saved > 0 and not choice.job.is_left_out }

// These are rows of the list, in its order.
pub spec fn are_listed(choices: [Choice], setup: Setup) -> Bool {
  every choice in choices {
    setup.crew.can_do(choice.job)
      and choice.kwh_saved == choice.job.worth(setup.days_to_next)
      and is_safe(choice.plan, setup.trip(choice.job), setup.conditions())
      and is_best(choice.plan, setup.trip(choice.job), setup.conditions())
  }
    and every j in 0..choices.size {
      every i in 0..j {
        choices[i].job.id != choices[j].job.id and choices[i].kwh_saved >= choices[j].kwh_saved
      }
    }
}

// `choices` are in their ranked order.
pub fn candidates_of(choices: [Choice]) -> List<Choice> {
  spec all_wanted = choices.filter(is_wanted)
  claim result == all_wanted[..min(20, all_wanted.size)]

  var wanted = choices.filter(is_wanted)
  wanted.truncate(max_candidates)
  wanted
}

pub fn has_too_many(choices: [Choice]) -> Bool { choices.count(is_wanted) > max_candidates }

pub spec fn is_among(voyage: Voyage, candidates: [Choice]) -> Bool {
  every team in voyage.teams {
    any choice in candidates { choice.job == team.job }
  }
}
