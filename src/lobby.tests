with Lobby = Seats()

const most = Limits { seats: 2, bytes: 100 }

test "the lobby is full when either its seats or its bytes are, until someone leaves" {
  _first = Lobby.take_seat(60, most) else panic("it's empty")
  expect Lobby.take_seat(41, most) is none
  for _ in 0..2 {
    _second = Lobby.take_seat(each(1, 40), most) else panic("there's room")
    expect Lobby.take_seat(0, most) is none
  }
}
