// Every change becomes a Plan, which is where the rules are kept. Only an Approved one can be
// saved.
import ./catch_alls
import ./changes { Change, Step }
import ./deliveries { Deliveries }
import ./detours { Follow }
import ./directory { Directory, Recipient }
import ./effects { Effects, are_exact, listed_as }
import ./meaning {
  adds_no_fall, exists, has_no_loop, is_reserved, keeps_mergers, merged_domains_are_one, unites,
  keeps_recipients, keeps_reservations, reaches, differences_are_answered,
}
import ./mergers { Merger }
import ./names { Address }
import ./refusals { refuse }
import ./reports { Report }
import ./step_meaning { joins_domains, marks_deletions, places_domains }

// A customer's quotas. An address counts once for each domain that shares it.
const max_domains = 100
const max_addresses = 20_000

pub type Plan {
  pub readonly change: Change,
  pub readonly before: Directory,
  pub readonly after: Directory,
  effects: Effects,
  pub readonly report: Report,

  // What the owner has to send to approve this, or none if it needs no approval.
  pub readonly approval: Text?,
}
  claim has_no_loop(@after)
  claim keeps_reservations(@before, @after)
  claim adds_no_fall(@before, @after)
  claim if @change is :delete_mailbox(deletion) { is_reserved(@after, deletion.address) }
  claim if @change is :merge(merger) { unites(@before, @after, merger.source, merger.target) }
  claim if @change is :merge(merger) { is_answered(merger, @before) }
  claim if @change is :batch(batch) {
    places_domains(batch.changes, @before, @after)
      and joins_domains(batch.changes, @after)
      and marks_deletions(batch.changes, @after)
  }

  claim changes.spares_mailboxes(@change, @before, @after)
  claim keeps_mergers(@before, @after) and merged_domains_are_one(@after)
  claim are_exact(@effects, @before, @after)
  claim reports.shows_effects(@report.effects, @before, @after)
  claim reports.shows_records(@report.records, @before, @after)
  claim if @change is :batch(_) {
    @report.deleted_mailboxes is some(shown) and reports.shows_deleted(shown, @before, @after)
  }

  claim @approval is not none or keeps_recipients(@before, @after)
  claim if @change is :merge(_) { @approval is not none }
  claim if @change is :batch(batch) and any step in batch.changes { step is :merge(_) } {
    @approval is not none
  }

  claim if @approval is some(given) and @report.approval_code(@change) returns code {
    given == code
  }

// Fails if the change can't be made, even with approval.
pub fn Plan.of(take before: Directory, change: Change, follow: Follow) -> Plan {
  claim if succeeds { identical(result.before, before) and result.change == change }

  after = change.applied_to(before, follow)
  check_quotas(after)
  if not are_reservations_kept(before, after) { panic("a mailbox's address lost its entry") }
  if change is :batch(batch) and not are_deletions_marked(batch.changes, after) {
    panic("a deleted mailbox's address lost its entry")
  }

  (was, now) = (Deliveries.of(before), Deliveries.of(after))
  if change is :merge(merger) and not are_unanswered_alike(merger, was) {
    panic("a name whose recipients differ was settled with no answer")
  }

  catch_alls.refuse_new_falls(was, now)
  found = effects.compare(was, now)
  report = Report.of(change, was.known, now.known, found)

  // A merger can't be undone, so it needs approval even if it changes nobody's mail.
  needs_approval =
    change.has_merger() or found.any((address, _) => was.known.hop(address) is :handled_by(_))
  if not needs_approval {
    proof unlisted_are_unchanged(found, was.known, now.known)
  }

  proof meaning.one_home_behaves_as_one(now.known)
  approval = if needs_approval { some(report.approval_code(change)) } else { none }
  Plan { change, before: was.known, after: now.known, effects: found, report, approval }
}

pub check Approved { pub readonly plan: read Plan }

// A code that was sent has to fit, even if the change no longer needs one.
pub fn Plan.approve(self, sent: Text?) -> Approved? {
  claim (result is not none) == (sent == @approval)
  claim if result is some(approved) { identical(approved.plan, self) }
  claim if result is not none and sent is none { keeps_recipients(@before, @after) }

  if sent == @approval { Approved { plan: self } } else { none }
}

fn check_quotas(known: Directory) {
  if known.homes.size > max_domains { fail refuse(:too_many_domains) }

  addresses = known.homes.values().sum(home => known.entries.count((key, _) => key.domain == home))
  if addresses > max_addresses { fail refuse(:too_many_addresses) }
}

fn are_reservations_kept(before: Directory, after: Directory) -> Bool {
  claim if result { keeps_reservations(before, after) }

  before.addresses().all(address => not before.is_reserved(address) or after.is_reserved(address))
}

// A mailbox that a batch adds and deletes had no address to keep before it.
fn are_deletions_marked(steps: [Step], after: Directory) -> Bool {
  claim if result { marks_deletions(steps, after) }

  steps.all(step => step is not :delete_mailbox(deletion) or after.is_reserved(deletion.address))
}

spec fn is_answered(merger: Merger, before: Directory) -> Bool {
  answered = merger.answers.map(answer => answer.name)
  differences_are_answered(before, merger.source, merger.target, answered)
}

// A batch's mergers can't be checked this way, as the states that they start in have no Deliveries.
fn are_unanswered_alike(merger: Merger, before: Deliveries) -> Bool {
  claim if result { is_answered(merger, before.known) }

  answered = Set.of(merger.answers.map(answer => answer.name))
  for key, _ in before.known.entries {
    if key.domain != merger.source or answered.has(key.name) { continue }
    twin = Address { name: key.name, domain: merger.target }
    if before.known.entries.has(twin) and before.recipients(key) != before.recipients(twin) {
      return false
    }
  }

  true
}

proof fn unlisted_are_unchanged(found: Effects, before: Directory, after: Directory) {
  require are_exact(found, before, after)
  require every domain, _ in before.homes { after.homes.has(domain) }
  require every address, _ in found { not exists(before, address) }
  claim keeps_recipients(before, after)
}
