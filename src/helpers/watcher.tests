// A slow model of the search, which looks at every second and never leaps.
import ../clock { Span }
import ../sky { Sight }
import ../yard { Yard }

// A pass as it's noted by someone who watches every second. `changes` runs from its rise to its
// set, and `sights` has its look from each of those to the next.
pub data Watched { satellite: Size, changes: List<Int> = [], sights: List<Sight> = [] }

pub fn Watched.is_up_during(self, hours: Span) -> Bool {
  @changes[0] < hours.end and hours.start < @changes[@sights.size]
}

// Returns the passes in the order that they rise.
pub fn watch(home: Yard, window: Span) -> List<Watched> {
  var watched = List<Watched>()
  for satellite in 0..home.satellites.size {
    track = home.track(satellite)
    var pass = Watched { satellite }, before: Sight? = none
    for second in window.start..=window.end {
      sight = if second < window.end { track.sight(second) } else { none }
      if sight == before { continue }
      before = sight
      pass.changes.push(second)
      if sight is some(look) {
        pass.sights.push(look)
      } else {
        watched.push(replace(edit pass, Watched { satellite }))
      }
    }
  }

  watched.sorted_by(pass => pass.changes[0])
}
