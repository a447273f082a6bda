// Who may do what.
import server/http { SignedIn }
import server/private_rows { Private }

// Each role includes those before it. Whoever signs up is a publisher.
pub table Role | level: Int {
  publisher    | 0
  moderator    | 1
  admin        | 2
}

// The first parameter of a route that's only for admins.
pub type Admin = http.Staff<Text>

// Opens a row that was found under the caller's own id.
pub fn read_own<T: Copy + Owned>(caller: SignedIn<Text>, stored: Private<T>) -> T {
  claim stored.owner == caller.id

  stored.read(private_rows.read_as(caller.id)) else panic("a row's key names its owner")
}
