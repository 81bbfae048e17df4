// How long interviews are supposed to take.
pub type Pace = as_planned | slow

// A slow half hour takes 35 minutes.
pub fn Pace.length_of(self, planned: Int) -> Int {
  match self {
    :as_planned => planned
    :slow => planned + planned / 6
  }
}
