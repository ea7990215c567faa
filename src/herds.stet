// How many animals a sighting stands for. Small groups are counted, and large herds are guessed.
// Observers guess too low or too high in their own ways, so each one's guesses of a species are
// scaled by how their photographed herds of that species turned out.
import ./method
import ./values { Name, Photographed, Spoken }

pub const largest_counted_group = 10
pub const min_photos = 3  // That show animals. With fewer, one odd one would rescale every herd.

pub data Herd { observer: Name, spoken: Spoken, photo: Photographed? }

// A large herd that was both guessed and photographed.
pub data PhotographedGuess { spoken: Spoken, photographed: Photographed }

// Totals over an observer's photographed guesses. Guesses are scaled by photographed / spoken.
pub data Correction { spoken: Int, photographed: Int } where spoken > 0 and photographed >= 0

// What is known about one observer's guesses of one species.
pub data Guesser {
  photos: List<PhotographedGuess>,
  correction: Correction?,
  unphotographed: List<Spoken>,  // The large herds that have only a guess.
}

pub fn Guesser.has_uncorrected_guesses(self) -> Bool {
  @correction is none and not @unphotographed.is_empty()
}

// Its size is known only from a guess.
pub fn Herd.is_guess(self) -> Bool { @photo is none and @spoken > largest_counted_group }

// A herd that its photograph put outside the markers isn't a sighting.
pub fn Herd.is_seen(self) -> Bool { @photo is not some(0) }

pub fn Herd.animals(self, correction: Correction?) -> Int {
  // A photographed count is the whole answer, whatever was guessed.
  claim if @photo is some(count) { result == count }
  claim if @photo is none and (@spoken <= 10 or correction is none) { result == @spoken }

  // Any other guess is scaled, to the nearest animal.
  claim if @photo is none and @spoken > 10 and correction is some(by) {
    2 * (result * by.spoken - @spoken * by.photographed).abs() <= by.spoken
  }

  // An observer who guessed low never has animals taken away, nor one who guessed high any added.
  claim if @photo is none and correction is some(by) {
    (by.photographed < by.spoken or result >= @spoken)
      and (by.photographed > by.spoken or result <= @spoken)
  }

  claim result >= 0

  if @photo is some(count) { return count }
  if @is_guess() and correction is some(by) {
    return (2 * @spoken * by.photographed + by.spoken) / (2 * by.spoken)
  }

  @spoken
}

pub spec fn is_correction_from(correction: Correction?, photos: [PhotographedGuess]) -> Bool {
  with_animals = photos.count(herd => herd.photographed >= 1)
  by = correction else return with_animals < 3
  with_animals >= 3
    and by.spoken == photos.sum(herd => herd.spoken)
    and by.photographed == photos.sum(herd => herd.photographed)
}

// Only these count toward `min_photos`, though a photograph of 0 then goes into the correction too.
pub fn photos_with_animals(photos: [PhotographedGuess]) -> Int {
  photos.count(herd => herd.photographed > 0)
}

fn correction_from(photos: [PhotographedGuess]) -> Correction? {
  claim is_correction_from(result, photos)

  if photos_with_animals(photos) < min_photos { return none }
  Correction {
    spoken: photos.sum(herd => herd.spoken),
    photographed: photos.sum(herd => herd.photographed),
  }
}

// The guesser has what these herds show about that observer, and nothing of anyone else's.
pub spec fn is_tally_of(guesser: Guesser, herds: [Herd], observer: Name) -> Bool {
  guesser.photos == method.photographed_guesses(herds, observer)
    and guesser.unphotographed
      == herds
        .filter(herd => herd.observer == observer and herd.spoken > 10 and herd.photo is none)
        .map(herd => herd.spoken)
}

pub spec fn are_guessers_of(known: Map<Name, Guesser>, herds: [Herd]) -> Bool {
  (every herd in herds { known.has(herd.observer) }) and every observer, guesser in known {
    is_tally_of(guesser, herds, observer) and is_correction_from(guesser.correction, guesser.photos)
  }
}

// Takes all of a block's herds of one species, and returns an entry for each observer of them.
pub fn guessers(herds: [Herd]) -> Map<Name, Guesser> {
  claim are_guessers_of(result, herds)

  // Photographs of nothing can't by themselves correct a guess, and no correction multiplies by 0.
  claim every observer, guesser in result {
    if guesser.correction is some(by) {
      by.photographed > 0
        and herds.count(herd => herd.observer == observer and (herd.photo else 0) > 0) >= 3
    }
  }

  var found = Map<Name, Guesser>()
  for at, herd in herds {
    invariant every earlier in herds[..at] { found.has(earlier.observer) }
    invariant every observer: Name {
      is_tally_of(
        found.get(observer) else Guesser { photos: [], correction: none, unphotographed: [] },
        herds[..at],
        observer,
      )
    }

    edit guesser = found.get_or_insert(herd.observer, Guesser {
      photos: [],
      correction: none,
      unphotographed: [],
    })

    if herd.is_guess() { guesser.unphotographed.push(herd.spoken) }
    if herd.spoken > largest_counted_group and herd.photo is some(photographed) {
      guesser.photos.push(PhotographedGuess { spoken: herd.spoken, photographed })
    }
  }

  for _, edit guesser in found { guesser.correction = correction_from(guesser.photos) }

  prove every observer, guesser in found {
    guesser.photos.count(herd => herd.photographed >= 1)
      <= herds.count(herd => herd.observer == observer and (herd.photo else 0) > 0)
  } by {
    photographed_guesses_have_photos(herds, observer)
  }

  found
}

proof fn photographed_guesses_have_photos(herds: [Herd], observer: Name) {
  claim method.photographed_guesses(herds, observer).count(herd => herd.photographed >= 1)
    <= herds.count(herd => herd.observer == observer and (herd.photo else 0) > 0)
}
