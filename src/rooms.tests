type PageNumber = Size where it <= 40

test "it finds the page that a search of every page does" (steps: List<(PageNumber, u8, u8)>) {
  var rooms = Rooms(), model = List.filled(41, room_of_missing_page)
  for (page, room, size) in steps {
    rooms.set(page, room)
    model[page] = room
    expect rooms.first_with(size) == model.find_where(has => has >= size)
  }
}
