fn asha(spoken: Spoken, photo: Photographed? = none) -> Herd {
  Herd { observer: "asha", spoken, photo }
}

fn juma(spoken: Spoken, photo: Photographed? = none) -> Herd {
  Herd { observer: "juma", spoken, photo }
}

fn sizes(herds: [Herd]) -> List<Int> {
  known = guessers(herds)
  herds.map(herd => herd.animals(known.get(herd.observer)?.correction))
}

test "three photographs correct an observer's other large herds, and nothing else" {
  expect sizes([
    asha(20, 25),
    asha(80, 95),
    asha(100, 130),
    asha(200),
    asha(11),
    asha(10),
    juma(200),
  ]) == [25, 95, 130, 250, 14, 10, 200]
}

test "two photographs correct nothing, even with another observer's" {
  expect sizes([asha(20, 40), asha(20, 40), juma(20, 40), asha(100)]) == [40, 40, 40, 100]
}

test "a small group's photograph replaces its count, but says nothing about guesses" {
  expect sizes([asha(20, 40), asha(20, 40), asha(10, 20), asha(100)]) == [40, 40, 20, 100]
}

test "guesses that were too high come down" {
  expect sizes([asha(50, 0), asha(50, 25), asha(50, 30), asha(50, 45), asha(100)])
    == [0, 25, 30, 45, 50]
}

test "a photograph of 0 replaces its guess, but isn't one of the three" {
  expect sizes([asha(50, 0), asha(50, 30), asha(50, 45), asha(100)]) == [0, 30, 45, 100]
  expect sizes([asha(50, 1), asha(50, 29), asha(50, 45), asha(100)]) == [1, 29, 45, 50]
}
