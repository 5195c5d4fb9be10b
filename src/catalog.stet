// Chooses the set that serves for a satellite, out of all the downloads.
import time { Date }
import ./download { ElementSet, Line }
import ./published { Figures }

// The most days that the first night may be from a set's epoch.
const max_days_apart = 30

pub type Catalog { by_number: Map<Text, List<ElementSet>> = Map() }

// The set that a satellite follows. `line` is the first of its two.
pub data Chosen { figures: Figures, line: Line }

pub fn Catalog.new(take sets: List<ElementSet>) -> Catalog {
  var by_number = Map<Text, List<ElementSet>>()
  for set in take sets {
    by_number.get_or_insert(set.first.catalog_number(), []).push(set)
  }

  Catalog { by_number }
}

pub fn Catalog.is_empty(self) -> Bool { @by_number.is_empty() }

// Returns none if no download has the number.
pub fn Catalog.choose(self, number: Str) -> Chosen? { latest(try @by_number.get(number)) }

fn latest(sets: [ElementSet]) -> Chosen? {
  claim if succeeds { (result is none) == sets.is_empty() }
  claim if succeeds and result is some(chosen) {
    chosen.figures.is_suitable()
      and (any set in sets {
        set.first == chosen.line and published.epoch(set) == chosen.figures.epoch
      })
      and every set in sets {
        published.epoch(set) is some(epoch) and epoch <= chosen.figures.epoch
      }
  }

  // A set whose epoch can't be read may be the latest.
  var epochs = List<Moment>()
  for done, set in sets {
    invariant epochs.size == done
    invariant every index in 0..done { published.epoch(sets[index]) == epochs[index] }

    epochs.push(published.epoch(set) else fail published.unreadable_epoch(set))
  }

  at = try epochs.find_max_by(epoch => epoch)
  chosen = Chosen { figures: Figures(sets[at]), line: sets[at].first }
  for index, set in sets {
    if epochs[index] == epochs[at] and Figures(set) != chosen.figures {
      fail set.first.mistake(
        "this set has the same epoch as the one at line {chosen.line.number} of {chosen.line.file}, but a different orbit"
      )
    }
  }

  chosen
}

// Fails if the set is too old or too new for a month that starts on `first`.
pub fn Chosen.check_date(self, name: Str, first: Date) {
  claim succeeds == (-30 <= first.day_number() - time.date(@figures.epoch).day_number() <= 30)

  date = time.date(@figures.epoch)
  apart = (first.day_number() - date.day_number()).abs()
  if apart > max_days_apart {
    fail @line.mistake(
      "this set's epoch, {date}, is {apart} days from the first night, {first}, so {name} needs a set from nearer that date"
    )
  }
}
