// How a round of a sync ended, which is all that its report needs.
import ./intake { Outages }
import ./ledger { Ledger }
import ./shares { Share }
import ./storefront { WriteFailure }

// Why a listing isn't known to be at its share.
pub type Problem =
  | failed(WriteFailure)
  | not_tried  // its site had been given up on

// `shares` and `problems` go by the position of a listing in the ledger.
pub data Outcome {
  books: Ledger,
  shares: List<Share?>,  // none if it was missing, or its site was down, when the stock was divided
  problems: Map<Size, Problem>,
  outages: Outages,  // with any that a later round found, if that round couldn't go on
}
