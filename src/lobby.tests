with Lobby = Seats()

const most = Limits { seats: 2, bytes: 100 }

test "the lobby is full when either its seats or its bytes are, until someone leaves" {
  _first = Lobby.take_seat(60, most) else panic("it's empty")
  expect Lobby.take_seat(41, most) is none
  for _ in 0..2 {
    _second = Lobby.take_seat(each(1, 40), most) else panic("there's room")
    expect Lobby.take_seat(0, most) is none
  }
}

test "with 512 MiB, each errand has the slots and the memory that README.md gives it" {
  (errand, seats, mebibytes) = each(
    (Errand.list(:stranger), 2048, 128),
    (Errand.login, 2304, 144),
    (Errand.list(:verified), 2560, 160),
    (Errand.extension, 2560, 160),
  )

  expect limits_for(errand, 6 * 512, 512 << 20) == Limits { seats, bytes: mebibytes << 20 }
}
