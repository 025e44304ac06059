import ./order { Order }
import ./tree { Ribbon }

// Something in a harvest that's worth seeing or hearing. An `id` is an apple's place in the ledger.
pub type Happening =
  | dropped(id: Size)
  | knocked_off(id: Size)
  | thudded(speed: F64)
  | caught
  | bell_rang
  | found_rhythm(Ribbon)
  | closed_order(place: Size, order: Order)
