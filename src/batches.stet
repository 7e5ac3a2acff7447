// Several changes that are made as one. Each applies to what the earlier ones leave, and plans.stet
// then judges only the outcome.
import error
import ./changes { Step }
import ./departures { Departures }
import ./detours { Follow }
import ./directory { Directory }
import ./meaning { keeps_mergers }
import ./mergers { Unanswered }
import ./refusals { Refusal }
import ./step_meaning { joins_domains, places_domains, places_mailboxes }

const max_steps = 1000
const max_mergers = 10

pub type Steps = List<Step>
  where 1 <= it.size <= max_steps and it.count(step => step is :merge(_)) <= max_mergers,
    "must have 1 to 1,000 changes, at most 10 of them mergers"

pub data Batch { changes: Steps }

pub fn Batch.applied_to(self, before: Directory, follow: Follow) -> Directory {
  claim if succeeds { places_mailboxes(@changes, before, result) }
  claim if succeeds { places_domains(@changes, before, result) }
  claim if succeeds {
    joins_domains(@changes, result) and keeps_mergers(before, result)
  }

  var known = copy before, departures = Departures()
  for index, step in @changes {
    invariant places_domains(@changes[..index], before, known)
    invariant places_mailboxes(@changes[..index], before, known)

    step.apply(edit known, edit departures, follow) catch e {
      match e {
        Refusal(refusal) => fail Refusal { ..refusal, index }
        Unanswered(unanswered) => fail Unanswered { ..unanswered, index }
        error.Error(failure) => fail failure
      }
    }
  }

  departures.drop_from_lists(edit known)
  known
}
