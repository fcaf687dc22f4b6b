// Shares out the faces of a die among the actions of one view.

import ./weights

pub const max_faces = 1_000_000

pub type Faces = Int where 1 <= it <= max_faces

// Replaces each of a view's probabilities by its share of the die's faces.
pub fn round(edit probabilities: [F64], faces: Faces) {
  counts = share_faces(probabilities, faces)
  for at, count in counts { probabilities[at] = F64(count) / F64(faces) }
}

// Returns how many faces each probability gets. That's the nearest number, wherever those add up to
// the die. Elsewhere a roll would have no action or two, so the closest calls go the other way, and
// in a tie the earlier action has the face.
fn share_faces(probabilities: [F64], faces: Faces) -> List<Int> {
  exact = probabilities.map(probability => probability * F64(faces))
  var counts = exact.map(share => share.round().to_int() else panic("a probability is finite"))
  var spare = faces - counts.sum()
  if spare == 0 { return counts }

  // The sort is stable, and begins with the action that was rounded down furthest.
  order = List.filled_by(counts.size, at => at).sorted_by(at => F64(counts[at]) - exact[at])
  for at in order {
    if spare > 0 and F64(counts[at]) < exact[at] {
      counts[at] += 1
      spare -= 1
    }
  }

  for at in reverse order {
    if spare < 0 and F64(counts[at]) > exact[at] {
      counts[at] -= 1
      spare += 1
    }
  }

  if spare != 0 { panic("the probabilities add up to 1") }
  counts
}
