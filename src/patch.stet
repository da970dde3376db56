// Remembers an older version of a map by how it differs from a newer one, so that a long history of
// a large map stays small.

pub type Piece<K, V> =
  | shared(from: Size, to: Size)  // The newer map's entries at these positions.
  | lost(K, V)                    // An entry that the newer map lacks, or has another value for.

// Returns the older map's entries, in order.
pub fn between<K: Key + Copy, V: Equal + Copy>(
  older: Map<K, V>,
  newer: Map<K, V>,
) -> List<Piece<K, V>> {
  var pieces = List<Piece<K, V>>()
  for key, value in older {
    if newer.position(key) is some(at) and newer.value_at(at) == value {
      if pieces.last() is some(:shared(from, to)) and to == at {
        pieces[pieces.size - 1] = :shared(from, at + 1)
      } else {
        pieces.push(:shared(at, at + 1))
      }
    } else {
      pieces.push(:lost(key, value))
    }
  }

  pieces
}

// Returns the older map.
pub fn apply<K: Key + Copy, V: Copy>(pieces: [Piece<K, V>], newer: Map<K, V>) -> Map<K, V> {
  var older = Map<K, V>()
  for piece in pieces {
    match piece {
      :shared(from, to) => for at in from..to { older[newer.key_at(at)] = newer.value_at(at) }
      :lost(key, value) => older[key] = value
    }
  }

  older
}
