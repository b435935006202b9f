part of name_set

spec fn hash_of(word: [u8]) -> u64 {
  opaque

  mix_parts(part_of(word, 0), part_of(word, 1), part_of(word, 2), part_of(word, 3))
}

spec fn byte_or_zero(word: [u8], at: Int) -> u8 { word.get(at) else 0 }

// Eight of a word's bytes, with zeros after its end.
spec fn part_of(word: [u8], k: Int) -> u64 {
  opaque

  u64(byte_or_zero(word, 8 * k))
    | (u64(byte_or_zero(word, 8 * k + 1)) <<% 8)
    | (u64(byte_or_zero(word, 8 * k + 2)) <<% 16)
    | (u64(byte_or_zero(word, 8 * k + 3)) <<% 24)
    | (u64(byte_or_zero(word, 8 * k + 4)) <<% 32)
    | (u64(byte_or_zero(word, 8 * k + 5)) <<% 40)
    | (u64(byte_or_zero(word, 8 * k + 6)) <<% 48)
    | (u64(byte_or_zero(word, 8 * k + 7)) <<% 56)
}

proof fn mask_keeps_word(text: [u8], keep: [u8], word: [u8], k: Int) {
  require 0 <= k < 4, text.size == window, word.is_prefix_of(text)
  require keep == keep_mask[window - word.size..][..window]

  spec part = text.load_le64(8 * k) & keep.load_le64(8 * k)
  claim part == part_of(word, k)

  loaded_word_has_bytes(keep, 8 * k)
  prove every j in 0..8 { byte_of(part, j) == byte_or_zero(word, 8 * k + j) } by {
    prove keep[8 * k + j] == if 8 * k + j < word.size { 255 } else { 0 }
  }
}

spec fn bucket_index(hash: u64, count: Int) -> Int {
  opaque

  require 0 < count <= Size.max_items()
  claim 0 <= result < count

  Int(hash.mul_high(u64(count)))
}

spec fn Slots.slot(self, hash: u64, lane: Int) -> u32 {
  require 0 <= lane < lanes

  @buckets[bucket_index(hash, @buckets.size)][lane]
}

spec fn Slots.match_at(self, hash: u64, lane: Int) -> Bool {
  0 <= lane < lanes and (@slot(hash, lane) ^ u32.wrap(hash)) & ~@id_mask == 0
}

spec fn Slots.are_closed_to(self, hash: u64) -> Bool {
  @slot(hash, lanes - 1) != 0 or any lane in 0..lanes { @match_at(hash, lane) }
}

spec fn Slots.hold(self, hash: u64, id: Int) -> Bool {
  opaque

  u32.wrap(hash) & ~@id_mask != 0
    and (any lane in 0..lanes { @match_at(hash, lane) })
    and every lane in 0..lanes {
      if @match_at(hash, lane) { @slot(hash, lane) & @id_mask == id }
    }
}

spec fn Slots.have_id(self, id: Int) -> Bool {
  any index in 0..@buckets.size {
    any lane in 0..lanes { @buckets[index][lane] & @id_mask == id }
  }
}

spec fn Slots.lead_into(self, list: NameList) -> Bool {
  every id: Id {
    if @have_id(id) { list.is_guess(id) }
  }
}

spec fn are_listed(overflow: Map<List<u8>, Id>, list: NameList) -> Bool {
  every name, id in overflow { list.has_name(id, name) }
}

// A name has a slot, or else it's in the overflow and can't be given one.
spec fn is_indexed(id: Int, list: NameList, slots: Slots, overflow: Map<List<u8>, Id>) -> Bool {
  listed = list.get(id) else return true
  is_short = listed.name.size < window
  (is_short and slots.hold(hash_of(listed.name), id))
    or (overflow.get(listed.name) == id
      and (not is_short or id > slots.id_mask or slots.are_closed_to(hash_of(listed.name))))
}

spec fn has_no_twin_in_slots(id: Int, list: NameList, slots: Slots) -> Bool {
  listed = list.get(id) else return true
  every twin: Id {
    if listed.name.size < window
        and list.has_name(twin, listed.name)
        and slots.hold(hash_of(listed.name), twin) {
      twin == id
    }
  }
}

proof fn indexed_names_differ(list: NameList, slots: Slots, overflow: Map<List<u8>, Id>) {
  require every id: Id { is_indexed(id, list, slots, overflow) }
  require every _, id in overflow { has_no_twin_in_slots(id, list, slots) }
  claim list.has_no_repeats()

  prove every a: Id {
    every b: Id {
      if list.get(a) is some(listed) and list.has_name(b, listed.name) { a == b }
    }
  }
}

proof fn filling_keeps_slots(was: Slots, now: Slots, hash: u64, id: Id, lane: Int) {
  spec index = bucket_index(hash, was.buckets.size)

  require not was.are_closed_to(hash),
    id <= was.id_mask,
    0 <= lane < lanes,
    was.slot(hash, lane) == 0
  require now.id_mask == was.id_mask, now.buckets.size == was.buckets.size
  require every i in 0..now.buckets.size {
    every k in 0..lanes {
      now.buckets[i][k]
        == if i == index and k == lane {
          (u32.wrap(hash) & ~was.id_mask) | u32(id)
        } else {
          was.buckets[i][k]
        }
    }
  }

  claim now.hold(hash, id)
  claim every other: u64 {
    if was.are_closed_to(other) { now.are_closed_to(other) }
  }

  claim every other: u64 {
    every held: Id {
      if was.hold(other, held) { now.hold(other, held) }
    }
  }

  claim every held: Id {
    if now.have_id(held) { held == id or was.have_id(held) }
  }

  slot = (u32.wrap(hash) & ~was.id_mask) | u32(id)
  slot_has_parts(was.id_mask, u32.wrap(hash), u32(id))
  prove not was.match_at(hash, lane) and now.match_at(hash, lane)
  prove every other: u64 {
    if was.are_closed_to(other) { now.are_closed_to(other) }
  } by {
    prove if was.match_at(other, lane) and bucket_index(other, was.buckets.size) == index {
      now.slot(other, lanes - 1) != 0 or now.match_at(other, lanes - 1)
    }

    prove every k in 0..lanes {
      now.slot(other, k) == was.slot(other, k) or (k == lane and now.slot(other, k) == slot)
    }
  }

  prove every other: u64 {
    every held: Id {
      if was.hold(other, held) { now.hold(other, held) }
    }
  } by {
    if was.hold(other, held) {
      prove every k in 0..lanes {
        now.slot(other, k) == was.slot(other, k)
          or not (was.match_at(other, k) or now.match_at(other, k))
      } by {
        if k == lane and bucket_index(other, was.buckets.size) == index {
          prove every j in 0..lanes {
            if was.match_at(other, j) { not now.match_at(other, k) }
          } by {
            hashes_differ(was.id_mask, was.slot(hash, j), u32.wrap(other), u32.wrap(hash), slot)
          }
        }
      }
    }
  }
}

proof fn hashes_differ(id_mask: u32, taken: u32, held: u32, new: u32, slot: u32) {
  require (taken ^ held) & ~id_mask == 0,
    (taken ^ new) & ~id_mask != 0,
    (slot ^ new) & ~id_mask == 0
  claim (slot ^ held) & ~id_mask != 0 by bits
}

proof fn slot_has_parts(id_mask: u32, hash: u32, id: u32) {
  require id_mask & (id_mask +% 1) == 0, id <= id_mask

  spec slot = (hash & ~id_mask) | id
  claim slot & id_mask == id and (slot ^ hash) & ~id_mask == 0 by bits
}

proof fn window_shows_name(list: NameList, id: Int, word: [u8]) {
  require list.is_guess(id), is_word(word), word.size <= window

  spec at = id * alignment
  claim at + padding <= list.bytes.size
  claim list.has_name(id, word)
    == (appears_at(list.bytes, word, at) and list.bytes[at + word.size] <= flagged_mark)
  claim if list.get(id) is some(listed) and listed.name == word {
    listed.is_flagged == (list.bytes[at + word.size] == flagged_mark)
  }
}
