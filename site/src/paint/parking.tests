import ../rules/wall { Frame }

test "on every frame and with any stars, each vehicle has room, in view, for itself and its fare" {
  (frame, stars, has_bus) = (each(Frame.all), each(0..=5), each(false, true))
  parking = Parking(layout.wall_area(frame), frame.cars + stars, has_bus)
  expect parking.cars.size == frame.cars + stars

  var rooms = parking.cars.map(((x, y)) => Area(x - 35, y - 76, 70, 76))
  if has_bus {
    rooms.push(Area(parking.bus.0 - 70, parking.bus.1 - 76, 140, 76))
  }

  shot = layout.shot(frame)
  for i, room in rooms {
    expect shot.x < room.x and room.right() < shot.right()
    expect 0 < room.y and room.bottom() < shot.bottom()
    for other in rooms[..i] {
      expect room.right() <= other.x or other.right() <= room.x or other.bottom() <= room.y
    }
  }
}
