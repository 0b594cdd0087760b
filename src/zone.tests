import ./worlds { metre }

// By the textbook, the zone's radius is 5.08 m at the middle of a 2 km link at 5.8 GHz.
test "the room is a share of the zone's radius, and is widest in the middle" {
  (clearance, rooms) = each((100, [0, 441, 509, 441, 0]), (60, [0, 265, 306, 265, 0]), (0, [0; 5]))
  zone = Zone.new(Radio { mhz: 5800, clearance }, 4, 0, 500 * metre)
  expect List.filled_by(5, step => zone.room(step)) == rooms
}

test "a distance is rounded up to a centimetre, unless it's whole" {
  radio = Radio { mhz: 900, clearance: 60 }
  expect Zone.new(radio, 4, 3, 10 * metre).distance == 5000
  expect Zone.new(radio, 4, 3, 10 * metre + 1).distance == 5001
  expect Zone.new(radio, 1, 1, 10 * metre).distance == 1415
}

// The speed of light is 2 * 7 * 73 * 293,339, so this link's zone has a radius of just 2,933.39 m.
test "a room that's a whole number of centimetres isn't rounded up" {
  zone = Zone.of_length(Radio { mhz: 511, clearance: 100 }, 2, 293_339 * 20_000)
  expect zone.room(1) == 293_339
  expect Zone.of_length(zone.radio, 2, zone.distance + 1).room(1) == 293_340
}

test "the longest link at the lowest frequency doesn't overflow" {
  zone = Zone.new(Radio { mhz: 100, clearance: 100 }, 250_000, 0, 4 * metre)
  expect zone.room(125_000) == 86_573 and zone.metres_from_roof(1) == 999_996
}

test "a step's distance from the roof is rounded up to a metre" {
  zone = Zone.new(Radio { mhz: 900, clearance: 60 }, 4, 0, 25 * metre / 2)
  expect [1, 2, 3].map(step => zone.metres_from_roof(step)) == [38, 25, 13]
}

test "the rounded width gives the exact room, which fits no smaller gap" (
  radio: Radio,
  steps: Ring,
  at: u32,
) {
  (zone, step) = (Zone.new(radio, steps, 0, 3 * metre), 1 + Int(at) % steps)
  room = zone.exact_room(step)
  expect zone.room(step) == room and not zone.fits(step, room - 1)
}
