// Who may do what.
import server/http

// Each role includes those before it. Whoever signs up is a publisher.
pub table Role | level: Int {
  publisher    | 0
  moderator    | 1
  admin        | 2
}

// The first parameter of a route that's only for admins.
pub type Admin = http.Staff<Text>
