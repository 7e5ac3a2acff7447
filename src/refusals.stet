// Why a change can't be made, whatever its owner approves.
import ./names { Address }

pub table Reason      | status: u16 | message: Str {
  forwarding_loop     | 409         | "mail would be forwarded around these addresses in a loop"
  too_many_deliveries | 422         | "the account's forwards would pass its quota of deliveries"
  too_many_effects    | 422         | "too many recipients would change to show them all"
}

pub data Refusal { reason: Reason, addresses: List<Address> = [] }
