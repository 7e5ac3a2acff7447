// The routes by which an owner previews a change, and makes it.
import error
import format
import json { Json }
import server/db { Tx }
import server/http { Response, SignedIn }
import server/verbs { Verbs }
import ./changes { Change }
import ./hosted { Neighbors }
import ./mergers { Unanswered }
import ./names { Address, Name }
import ./plans { Plan }
import ./refusals { Refusal }
import ./reports { Report, ShownEntry, show_entry }
import ./storage

pub fn add_routes(edit router: http.Router<Text>) {
  router.query("POST /previews", preview_change)
  router.change("POST /changes", make_change)
}

pub data Proposal is Json { change: Change, approval: Text? = none }

data Preview is Json { approval: Text?, report: format.Flat<Report> }
data Unapproved is Json { error: Text, code: Text, preview: format.Flat<Preview> }
data Refused is Json { error: Text, code: Text, addresses: List<Address>, index: Size? }
data ShownClash { name: Name, source: ShownEntry, target: ShownEntry }
data Questions is Json { error: Text, code: Text, clashes: List<ShownClash>, index: Size? }

// This takes the same body as a change, and ignores its approval.
fn preview_change(owner: SignedIn<Text>, edit tx: Tx, proposal: Proposal) -> Response {
  claim if succeeds {
    any plan_for(_, _, change) returned outcome {
      change == proposal.change and match outcome {
        :planned(plan) => identical(result, http.json(200, json.encode(preview_of(plan))))
        :refused(_) => result.status != 200
      }
    }
  }

  match plan_for(owner, edit tx, proposal.change) {
    :planned(plan) => http.json(200, json.encode(preview_of(plan)))
    :refused(response) => response
  }
}

fn make_change(owner: SignedIn<Text>, edit tx: Tx, proposal: Proposal) -> Response {
  // What's saved is the change that was asked for, and its code came from the owner.
  claim before storage.save(_, saver, approved) {
    saver.id == owner.id
      and approved.plan.change == proposal.change
      and approved.plan.approval == proposal.approval
  }

  // The reply is 200 just when the plan has been saved.
  claim if succeeds { (result.status == 200) == (storage.save returned _) }

  // A plan that has its approval is reported, and any other is sent back as a preview.
  claim if succeeds {
    any plan_for(_, _, _) returned outcome {
      if outcome is :planned(plan) {
        if plan.approval == proposal.approval {
          identical(result, http.json(200, json.encode(plan.report)))
        } else {
          identical(result, unapproved(plan, proposal.approval))
        }
      }
    }
  }

  match plan_for(owner, edit tx, proposal.change) {
    :planned(plan) => {
      approved = plan.approve(proposal.approval) else return unapproved(plan, proposal.approval)
      storage.save(edit tx, owner, approved)
      http.json(200, json.encode(plan.report))
    }
    :refused(response) => response
  }
}

type Outcome = planned(Plan) | refused(Response)

fn plan_for(owner: SignedIn<Text>, edit tx: Tx, change: Change) -> Outcome {
  claim if succeeds and result is :planned(plan) { plan.change == change }
  claim if succeeds and result is :refused(response) { response.status != 200 }

  before = storage.load(edit tx, owner)
  var neighbors = Neighbors()
  plan = Plan.of(before, change, (own, starts) => neighbors.follow(edit tx, own, starts)) catch e {
    return :refused(match e {
      Refusal(refusal) => refused(refusal)
      Unanswered(unanswered) => questions(unanswered)
      error.Error(failure) => fail failure
    })
  }

  hosted.refuse_loops(edit tx, edit neighbors, plan.before, plan.after) catch Refusal(refusal) {
    return :refused(refused(refusal))
  }

  :planned(plan)
}

fn preview_of(plan: Plan) -> Preview {
  claim result.approval == plan.approval and result.report.value == plan.report

  Preview { approval: plan.approval, report: format.Flat(plan.report) }
}

fn unapproved(plan: Plan, sent: Text?) -> Response {
  claim any body: Unapproved {
    body.preview.value == preview_of(plan) and identical(result, http.json(409, json.encode(body)))
  }

  (code, message) = match sent {
    none => ("needs_approval", "this needs approval, so send it again with the code that's shown")
    some(_) => ("stale_approval", "that approval isn't for what this change would do now")
  }

  http.json(409, json.encode(Unapproved {
    error: message,
    code,
    preview: format.Flat(preview_of(plan)),
  }))
}

fn refused(refusal: Refusal) -> Response {
  reason = refusal.reason
  body = Refused {
    error: reason.message,
    code: reason.name,
    addresses: refusal.addresses,
    index: refusal.index,
  }

  http.json(reason.status, json.encode(body))
}

fn questions(unanswered: Unanswered) -> Response {
  clashes = unanswered.clashes.map(clash => ShownClash {
    name: clash.name,
    source: show_entry(clash.source),
    target: show_entry(clash.target),
  })

  message = "both domains have these names, so send an answer for each"
  body = Questions { error: message, code: "clashes", clashes, index: unanswered.index }
  http.json(409, json.encode(body))
}
