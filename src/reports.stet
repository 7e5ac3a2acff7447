// What an owner is shown of a change, and the code that approves just that.
import codec
import json { Json }
import sha256
import sql { Row }
import ./changes { Change }
import ./directory { Directory, Entry, MailboxNumber, Recipient, Route }
import ./effects { Effects, are_exact, listed_as }
import ./meaning { delivers, has_mailbox }
import ./names { Address }

// `mailbox` tells apart two mailboxes that have the same address, one before and one after.
pub data ShownRecipient { address: Address, mailbox: MailboxNumber? = none }

pub data ShownEffect is Json {
  address: Address,
  gains: List<ShownRecipient>,
  loses: List<ShownRecipient>,
}

pub type Kind = mailbox | forward | deleted_mailbox
pub Kind is Row

pub data ShownEntry is Json {
  kind: Kind,
  mailbox: MailboxNumber? = none,
  to: List<Address>? = none,
}

// A record that's added has no `before`, and one that's removed has no `after`.
pub data Rewrite is Json { address: Address, before: ShownEntry?, after: ShownEntry? }

pub data ShownMailbox { address: Address, mailbox: MailboxNumber }

pub data Report is Json {
  effects: List<ShownEffect>,
  records: List<Rewrite>,

  // Only a batch's report has this.
  deleted_mailboxes: List<ShownMailbox>? = none,
}

// Each address in the owner's domains has exactly its gains and losses shown. Nothing is shown that
// isn't so, and each mailbox is shown at the address that it has.
pub spec fn shows_effects(shown: [ShownEffect], before: Directory, after: Directory) -> Bool {
  (every address: Address, recipient: Recipient {
    if before.homes.has(address.domain) or after.homes.has(address.domain) {
      listed = listed_as(before, after, address)
      (any effect in shown { effect.address == listed and lists(effect.gains, recipient) })
          == is_gained(before, after, address, recipient)
        and (any effect in shown { effect.address == listed and lists(effect.loses, recipient) })
          == is_gained(after, before, address, recipient)
    }
  }) and every effect in shown { is_true(effect, before, after) }
}

spec fn is_true(effect: ShownEffect, before: Directory, after: Directory) -> Bool {
  not (effect.gains.is_empty() and effect.loses.is_empty())
    and (every recipient: Recipient {
      lists(effect.gains, recipient) == is_gained(before, after, effect.address, recipient)
        and lists(effect.loses, recipient) == is_gained(after, before, effect.address, recipient)
    })
    and are_placed(effect.gains, after)
    and are_placed(effect.loses, before)
}

spec fn is_gained(from: Directory, to: Directory, address: Address, recipient: Recipient) -> Bool {
  delivers(to, address, recipient) and not delivers(from, address, recipient)
}

spec fn lists(shown: [ShownRecipient], recipient: Recipient) -> Bool {
  any one in shown { stands_for(one) == recipient }
}

spec fn stands_for(shown: ShownRecipient) -> Recipient {
  if shown.mailbox is some(number) { :mailbox(number) } else { :outside(shown.address) }
}

spec fn are_placed(shown: [ShownRecipient], known: Directory) -> Bool {
  every one in shown {
    if one.mailbox is some(number) { known.entries.get(one.address)?.route == :mailbox(number) }
  }
}

// Just the records that differ are shown, each as it was and as it will be.
pub spec fn shows_records(shown: [Rewrite], before: Directory, after: Directory) -> Bool {
  (every key: Address {
    (any record in shown { record.address == key })
      == (before.entries.get(key) != after.entries.get(key))
  })
    and every record in shown {
      spells(record.before, before.entries.get(record.address)?.route)
        and spells(record.after, after.entries.get(record.address)?.route)
    }
}

spec fn spells(shown: ShownEntry?, route: Route?) -> Bool {
  match route {
    some(:mailbox(number)) => shown == ShownEntry { kind: :mailbox, mailbox: number }
    some(:forward(targets)) => shown == ShownEntry { kind: :forward, to: targets }
    some(:deleted) => shown == ShownEntry { kind: :deleted_mailbox }
    none => shown is none
  }
}

// Just the mailboxes that no address would deliver to any more are shown, each where it is now.
pub spec fn shows_deleted(shown: [ShownMailbox], before: Directory, after: Directory) -> Bool {
  every one: ShownMailbox {
    shown.has(one)
      == (before.entries.get(one.address)?.route == :mailbox(one.mailbox)
        and not has_mailbox(after, one.mailbox))
  }
}

pub fn Report.of(change: Change, before: Directory, after: Directory, effects: Effects) -> Report {
  proved require are_exact(effects, before, after)
  claim shows_effects(result.effects, before, after)
  claim shows_records(result.records, before, after)
  claim (result.deleted_mailboxes is not none) == (change is :batch(_))
  claim if result.deleted_mailboxes is some(shown) { shows_deleted(shown, before, after) }

  Report {
    effects: show_effects(before, after, effects),
    records: show_records(before, after),
    deleted_mailboxes: if change is :batch(_) { some(show_deleted(before, after)) } else { none },
  }
}

fn show_effects(before: Directory, after: Directory, effects: Effects) -> List<ShownEffect> {
  proved require are_exact(effects, before, after)
  claim shows_effects(result, before, after)

  (earlier, later) = (before.mailboxes(), after.mailboxes())
  var shown = List<ShownEffect>()
  for address, effect in effects {
    invariant every one in shown { is_true(one, before, after) }
    invariant every done, _ in effects {
      _rest.has(done) or any one in shown { one.address == done }
    }

    gains = show_recipients(effect.gains, later)
    loses = show_recipients(effect.loses, earlier)
    shown.push(ShownEffect { address, gains, loses })
  }

  shown.sort_by(effect => effect.address)
  shown
}

fn show_records(before: Directory, after: Directory) -> List<Rewrite> {
  claim shows_records(result, before, after)

  directory.changed_keys(before, after).sorted().map(address => Rewrite {
    address,
    before: before.entries.get(address).map(show_entry),
    after: after.entries.get(address).map(show_entry),
  })
}

fn show_deleted(before: Directory, after: Directory) -> List<ShownMailbox> {
  claim shows_deleted(result, before, after)

  kept = after.mailboxes_in_reach()
  var shown = List<ShownMailbox>()
  for address, entry in before.entries {
    invariant every one: ShownMailbox {
      shown.has(one)
        == (not _rest.has(one.address)
          and before.entries.get(one.address)?.route == :mailbox(one.mailbox)
          and not kept.has(one.mailbox))
    }

    if entry.route is :mailbox(mailbox) and not kept.has(mailbox) {
      shown.push(ShownMailbox { address, mailbox })
    }
  }

  shown.sort_by(one => one.address)
  shown
}

// The code isn't a secret. It stops fitting once the change would do anything other than this.
pub fn Report.approval_code(self, change: Change) -> Text {
  codec.hex(sha256.sha256(json.encode(change) + json.encode(self)))
}

pub fn show_entry(entry: Entry) -> ShownEntry {
  match entry.route {
    :mailbox(number) => ShownEntry { kind: :mailbox, mailbox: number }
    :forward(targets) => ShownEntry { kind: :forward, to: targets }
    :deleted => ShownEntry { kind: :deleted_mailbox }
  }
}

fn show_recipients(
  recipients: Set<Recipient>,
  mailboxes: Map<MailboxNumber, Address>,
) -> List<ShownRecipient> {
  claim every recipient: Recipient { lists(result, recipient) == recipients.has(recipient) }
  claim result.is_empty() == recipients.is_empty()
  claim every one in result {
    if one.mailbox is some(number) { mailboxes.get(number) == one.address }
  }

  var shown = recipients.map(recipient => match recipient {
    :mailbox(number) => ShownRecipient { address: mailboxes[number], mailbox: number }
    :outside(address) => ShownRecipient { address }
  })

  shown.sort_by(recipient => recipient.address)
  shown
}
