// A claim as the settlement sees it. It's called a bid in the code, where `claim` is a keyword.

// A claim with no evidence is unproven, as is one whose evidence shows nothing.
pub table Grade | tier: Size {
  strong        | 1
  moderate      | 2
  weak          | 3
  unproven      | 4
}

// Bids compare by their fields in this order, and the lesser is the stronger. Between one
// publisher's lookalikes, strength only counts in a circle. Nothing here says when the claim was
// sent.
pub data Bid {
  tier: Size,  // of its grade
  lot: Text,
  publisher: Text,  // who has the quota: an identity in a verified round, and otherwise an account
  rank: Size,  // The account's first choice is 0.
  account_name: Text = "",  // only in a verified round
  account: Text,
  name: Text,
}

pub Bid is Ordered

// A publisher's one list has all of their accounts' first choices, then all of the second, and so
// on.
pub fn Bid.place(self) -> (Size, Str, Str) { (@rank, @account_name, @account) }

pub fn Bid.is_preferred_to(self, other: Bid) -> Bool {
  @publisher == other.publisher and @place() < other.place()
}
