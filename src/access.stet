// Who may see what. Private rows can only be read through these functions, as main.stet claims.
import server/http { SignedIn }
import server/private_rows { Private }
import ./bid { Bid }

// Returns none unless it's the caller's own bid. Staff get no exception.
pub fn own_bid(caller: SignedIn<Text>, stored: Private<Bid>) -> Bid? {
  claim (result is not none) == (stored.owner == caller.id)

  stored.read(private_rows.read_as(caller.id))
}
