// What an owner is shown of a change, and the code that approves just that.
import codec
import json { Json }
import sha256
import sql { Row }
import ./changes { Change }
import ./directory { Directory, Entry, MailboxNumber, Recipient }
import ./effects { Effects }
import ./names { Address }

// `mailbox` tells apart two mailboxes that have the same address, one before and one after.
pub data ShownRecipient { address: Address, mailbox: MailboxNumber? = none }

pub data ShownEffect is Json {
  address: Address,
  gains: List<ShownRecipient>,
  loses: List<ShownRecipient>,
}

pub type Kind = mailbox | forward | deleted_mailbox
pub Kind is Row

pub data ShownEntry is Json {
  kind: Kind,
  mailbox: MailboxNumber? = none,
  to: List<Address>? = none,
}

// A record that's added has no `before`, and one that's removed has no `after`.
pub data Rewrite is Json { address: Address, before: ShownEntry?, after: ShownEntry? }

pub data Report is Json { effects: List<ShownEffect>, records: List<Rewrite> }

pub fn Report.of(before: Directory, after: Directory, effects: Effects) -> Report {
  (earlier, later) = (before.mailboxes(), after.mailboxes())
  var shown = effects.map((address, effect) => ShownEffect {
    address,
    gains: show_recipients(effect.gains, later),
    loses: show_recipients(effect.loses, earlier),
  })

  shown.sort_by(effect => effect.address)

  records = directory.changed_keys(before, after).sorted().map(address => Rewrite {
    address,
    before: before.entries.get(address).map(show_entry),
    after: after.entries.get(address).map(show_entry),
  })

  Report { effects: shown, records }
}

// The code isn't a secret. It stops fitting once the change would do anything other than this.
pub fn Report.approval_code(self, change: Change) -> Text {
  codec.hex(sha256.sha256(json.encode(change) + json.encode(self)))
}

pub fn show_entry(entry: Entry) -> ShownEntry {
  match entry.route {
    :mailbox(number) => ShownEntry { kind: :mailbox, mailbox: number }
    :forward(targets) => ShownEntry { kind: :forward, to: targets }
    :deleted => ShownEntry { kind: :deleted_mailbox }
  }
}

fn show_recipients(
  recipients: Set<Recipient>,
  mailboxes: Map<MailboxNumber, Address>,
) -> List<ShownRecipient> {
  var shown = recipients.map(recipient => match recipient {
    :mailbox(number) => ShownRecipient { address: mailboxes[number], mailbox: number }
    :outside(address) => ShownRecipient { address }
  })

  shown.sort_by(recipient => recipient.address)
  shown
}
