// Remembers an older version of a map by how it differs from a newer one, so that a long history of
// a large map stays small.

pub type Piece<K, V> =
  | shared(from: Size, to: Size)  // The newer map's entries at these positions.
  | lost(K, V)                    // An entry that the newer map lacks, or has another value for.

// The pieces spell out the older entries, given the newer ones.
pub spec fn spells<K: Key, V>(
  pieces: [Piece<K, V>],
  older: [MapEntry<K, V>],
  newer: [MapEntry<K, V>],
) -> Bool {
  identical(spelled(pieces, newer), older) and every piece in pieces {
    if piece is :shared(from, to) { from <= to <= newer.size }
  }
}

spec fn spelled<K: Key, V>(pieces: [Piece<K, V>], newer: [MapEntry<K, V>]) -> [MapEntry<K, V>] {
  last = pieces.last() else return []
  spelled(pieces[..pieces.size - 1], newer) + match last {
    :shared(from, to) => if from <= to <= newer.size { newer[from..to] } else { [] }
    :lost(key, value) => [MapEntry { key, value }]
  }
}

// Returns the older map's entries, in order.
pub fn between<K: Key + Copy, V: Key + Copy>(
  older: Map<K, V>,
  newer: Map<K, V>,
) -> List<Piece<K, V>> {
  claim spells(result, older.entry_list(), newer.entry_list())

  var pieces = List<Piece<K, V>>()
  for done in 0..older.size {
    invariant spells(pieces, older.entry_list()[..done], newer.entry_list())

    key = older.key_at(done)
    value = older.value_at(done)
    if newer.position(key) is some(at) and newer.value_at(at) == value {
      if pieces.last() is some(:shared(from, to)) and to == at {
        pieces[pieces.size - 1] = :shared(from, at + 1)
      } else {
        pieces.push(:shared(at, at + 1))
      }
    } else {
      pieces.push(:lost(key, value))
    }
  }

  pieces
}

// Returns the older map.
pub fn apply<K: Key + Copy, V: Copy>(pieces: [Piece<K, V>], newer: Map<K, V>) -> Map<K, V> {
  proved require any goal: Map<K, V> { spells(pieces, goal.entry_list(), newer.entry_list()) }

  claim spells(pieces, result.entry_list(), newer.entry_list())

  var older = Map<K, V>()
  for done, piece in pieces {
    invariant identical(older.entry_list(), spelled(pieces[..done], newer.entry_list()))

    proof begins_with(pieces, done + 1, newer.entry_list())
    match piece {
      :shared(from, to) => for at in from..to {
        invariant identical(
          older.entry_list(),
          spelled(pieces[..done], newer.entry_list()) + newer.entry_list()[from..at],
        )

        older[newer.key_at(at)] = newer.value_at(at)
      }
      :lost(key, value) => older[key] = value
    }
  }

  older
}

proof fn begins_with<K: Key, V>(pieces: [Piece<K, V>], count: Int, newer: [MapEntry<K, V>]) {
  require 0 <= count <= pieces.size

  claim spelled(pieces[..count], newer).is_prefix_of(spelled(pieces, newer))

  if count < pieces.size { begins_with(pieces[..pieces.size - 1], count, newer) }
}
