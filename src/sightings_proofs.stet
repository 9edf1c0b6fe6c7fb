// Why each save is used once, and why seeing it again changes nothing. None of this runs.
part of sightings

// No save is there twice, or was seen earlier, and none is made up or left out.
pub proof fn each_save_once(earlier: [File], later: [File]) {
  spec saves = first_sightings(earlier, later)
  claim are_distinct_saves(saves)
  claim every save in saves { later.has(save) and not holds_save(earlier, save) }
  claim every at, file in later {
    holds_save(earlier, file) or holds_save(later[..at], file) or saves.has(file)
  }

  if later.size > 0 { each_save_once(earlier, later[..later.size - 1]) }
}

proof fn splits(earlier: [File], front: [File], back: [File]) {
  claim first_sightings(earlier, front + back)
    == first_sightings(earlier, front) + first_sightings(earlier + front, back)

  if back.size > 0 { splits(earlier, front, back[..back.size - 1]) }
}

proof fn all_are_new(earlier: [File], later: [File]) {
  require are_distinct_saves(later), every file in later { not holds_save(earlier, file) }
  claim first_sightings(earlier, later) == later

  if later.size > 0 { all_are_new(earlier, later[..later.size - 1]) }
}

proof fn none_is_new(earlier: [File], added: [File], later: [File]) {
  require every save in first_sightings(earlier, later) { added.has(save) }
  claim first_sightings(earlier + added, later).size == 0

  if later.size > 0 { none_is_new(earlier, added, later[..later.size - 1]) }
}

// Seeing the new saves one more time changes nothing.
pub proof fn seen_again(earlier: [File], later: [File]) {
  claim first_sightings([], earlier + first_sightings(earlier, later) + later)
    == first_sightings([], earlier + later)

  added = first_sightings(earlier, later)
  each_save_once(earlier, later)
  all_are_new(earlier, added)
  none_is_new(earlier, added, later)

  // Both sides come to the first sightings in `earlier`, and then `added`.
  splits([], earlier, later)
  splits([], earlier, added)
  splits([], earlier + added, later)  // The second look at `later` adds nothing.
}

proof fn skips_only_held(earlier: [File], later: [File], known: Set<Facts>) {
  require every file in later {
    if known.has(file.facts) { holds_sighting(earlier, file) }
  }

  claim sightings_not_in(earlier, later.filter(file => not known.has(file.facts)))
    == sightings_not_in(earlier, later)

  if later.size > 0 { skips_only_held(earlier, later[..later.size - 1], known) }
}

proof fn not_in_splits(earlier: [File], front: [File], back: [File]) {
  claim sightings_not_in(earlier, front + back)
    == sightings_not_in(earlier, front) + sightings_not_in(earlier, back)
}

proof fn same_not_in(saves: [File], one: [File], other: [File], later: [File]) {
  require every file in later {
    holds_sighting(saves, file) or holds_sighting(one, file) == holds_sighting(other, file)
  }

  claim sightings_not_in(saves, sightings_not_in(one, later))
    == sightings_not_in(saves, sightings_not_in(other, later))

  if later.size > 0 { same_not_in(saves, one, other, later[..later.size - 1]) }
}

// Recording what's on the disk, as new saves and as repeats, leaves a survey the same repeats.
pub proof fn repeated_again(saves: [File], firsts: [File], others: [File], on_disk: [File]) {
  spec seen = first_sightings([], firsts + on_disk)

  require saves.size == seen.size, every at, save in seen { is_marked(saves[at], save) }

  spec added = first_sightings(firsts, on_disk)
  spec recorded = firsts + added + others
  claim repeats_among(saves, recorded + sightings_not_in(recorded, on_disk), on_disk)
    == repeats_among(saves, firsts + others, on_disk)

  splits([], firsts, on_disk)
  prove every file: File {
    if holds_sighting(added, file) { holds_sighting(saves, file) }
  }

  prove every save in added { holds_sighting(added, save) }
  prove sightings_not_in(saves, added).size == 0
  prove every file in on_disk {
    holds_sighting(recorded + sightings_not_in(recorded, on_disk), file)
  }

  prove sightings_not_in(recorded + sightings_not_in(recorded, on_disk), on_disk).size == 0
  same_not_in(saves, recorded, firsts + others, on_disk)
  not_in_splits(saves, firsts + added, others)
  not_in_splits(saves, firsts, others)
}

// Whether these differ only in the mark "from the journal".
spec fn is_marked(kept: File, save: File) -> Bool {
  kept.facts == save.facts and kept.name == save.name and kept.other_names == save.other_names
}
