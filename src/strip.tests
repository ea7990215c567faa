import bytes

test "an old strip has both sides signed off if it was finished, and otherwise neither" {
  is_finished = each(true, false)
  seen = Sighting { side: :left, time: 60, species: "gnu", spoken: 5, photo: none }
  saved = StripV1 {
    zone: "plains",
    flight: "am",
    pass: Pass { length: 24_000, duration: 480, heights: [300], blind: [] },
    sightings: Map.of_pairs([(2, seen)]),
    last_number: 3,
    is_finished,
    serial: 7,
  }

  var cell = List<u8>()
  bytes.write_row(saved, edit cell)
  var strip = bytes.read_row<Strip>(cell) else panic("an old strip can be read")
  expect strip.is_signed_off == BySide { left: is_finished, right: is_finished }
  expect (strip.pass, strip.sightings, strip.serial) == (saved.pass, saved.sightings, 7)
  expect strip.add_sighting(seen) == 4
}
