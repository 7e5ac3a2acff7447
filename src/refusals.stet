// Why a change can't be made, whatever its owner approves.
import ./names { Address }

pub table Reason       | status: u16 | message: Str {
  forwarding_loop      | 409         | "mail would be forwarded around these addresses in a loop"
  falls_into_catch_all | 409         | "a deleted mailbox's mail would be forwarded to these addresses, which only a catch-all serves"
  too_many_deliveries  | 422         | "the account's forwards would pass its quota of deliveries"
  too_many_effects     | 422         | "too many recipients would change to show them all"
  not_granted          | 404         | "that domain hasn't been granted to this account"
  already_added        | 409         | "that domain has already been added"
  unknown_domain       | 404         | "this account has no such domain"
  taken                | 409         | "that address is in use"
  catch_all_only       | 422         | "the name * is only for a catch-all, which nothing can forward to"
  no_targets           | 422         | "a forward needs at least one target"
  unknown_target       | 422         | "these targets are in this account's domains, but have no mailbox or forward"
  not_a_forward        | 404         | "there's no forward at that address"
  too_many_addresses   | 422         | "the account would pass its quota of addresses"
  too_many_domains     | 422         | "the account would pass its quota of domains"
  not_a_mailbox        | 404         | "there's no mailbox at that address"
  same_domain          | 422         | "a domain can't be merged into itself"
  already_merged       | 409         | "one of those domains has already been merged into another"
  needless_answer      | 422         | "that name doesn't clash, or is answered twice"
  mailbox_needs_name   | 422         | "a merger never deletes a mailbox, so this one needs a new name"
  needless_rename      | 422         | "that entry keeps its name or is a deleted mailbox, so it can't be renamed"
  nothing_to_share     | 422         | "a deleted mailbox has no recipients, so keep one side or the other"
}

// `index` says which of a batch's changes didn't fit. A refusal of its outcome has none.
pub data Refusal { reason: Reason, addresses: List<Address> = [], index: Size? = none }

pub fn refuse(reason: Reason, addresses: [Address] = []) -> Refusal {
  Refusal { reason, addresses: copy addresses }
}
