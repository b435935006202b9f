// The table's names, packed so that they stay in the cache, and an index that finds most of them
// without a branch.
part proofs/name_list, proofs/name_set

import masks
import ./names { is_word, name_bytes }

// A name's place in its NameList. Ids rise in the table's order, with gaps.
pub type Id = Size

// Each name starts at a multiple of this, and its Id is which multiple.
const alignment = 8

// The byte after a name. Neither can be part of one.
const plain_mark: u8 = 0
const flagged_mark: u8 = 1

// A name is hashed and compared as this many bytes, so a text needs that many from a word's start.
pub const window = 32

// This many zeros follow the last name, so that a window and a mark can be read at any Id.
const padding = window + 1

// Each name is followed by its mark, and then by zeros up to where the next one starts.
pub type NameList {
  bytes: List<u8> = List.filled(padding, 0),
  pub readonly size: Size = 0,
  pub readonly id_limit: Id = 0,  // Every Id is below this, and the next name gets it.
}
  claim is_packed(@bytes, @id_limit)
  claim every id: Id {
    if @get(id) is some(listed) { is_word(listed.name) }
  }

pub spec data Listed { name: List<u8>, is_flagged: Bool }

// The name that has this Id, if one does.
pub spec fn NameList.get(self, id: Int) -> Listed? { listed_at(@bytes, @id_limit, id) }

pub spec fn NameList.has_name(self, id: Int, word: [u8]) -> Bool {
  @get(id) is some(listed) and listed.name == word
}

pub spec fn NameList.has_word(self, word: [u8]) -> Bool {
  any id: Id { @has_name(id, word) }
}

pub spec fn NameList.has_flag(self, id: Int) -> Bool {
  @get(id) is some(listed) and listed.is_flagged
}

pub spec fn NameList.has_no_repeats(self) -> Bool {
  every a: Id {
    every b: Id {
      if @get(a) is some(listed) and @has_name(b, listed.name) { a == b }
    }
  }
}

pub spec fn NameList.is_lower_case_of(self, other: NameList) -> Bool {
  every id: Int { @get(id) == lowered(other.get(id)) }
}

spec fn lowered(listed: Listed?) -> Listed? {
  Listed { name: (try listed).name.lower_ascii(), is_flagged: (try listed).is_flagged }
}

// A guess is always a name's Id, or else 0.
pub spec fn NameList.is_guess(self, id: Int) -> Bool { id == 0 or @get(id) is not none }

pub fn NameList.new() -> NameList {
  claim result.id_limit == 0

  NameList {}
}

pub fn NameList.push(edit self, name: [u8]) {
  proved require is_word(name)

  claim @get(old @id_limit) == Listed { name, is_flagged: false }
  claim every id: Int { id == old @id_limit or @get(id) == (old self).get(id) }

  spec before = @bytes
  start = @id_limit * alignment
  id_count = name.size / alignment + 1
  @bytes.grow_by(id_count * alignment, 0)
  @bytes[start..start + name.size].copy_from(name)
  proof pushing_keeps_names(before, @id_limit, name, @bytes)
  @size += 1
  @id_limit += id_count
}

pub fn NameList.append(edit self, more: NameList) {
  claim @id_limit == old @id_limit + more.id_limit
  claim every id: Int {
    @get(id) == if id < old @id_limit { (old self).get(id) } else { more.get(id - old @id_limit) }
  }

  spec before = @bytes
  @bytes.truncate(@id_limit * alignment)
  @bytes.extend(more.bytes)
  proof joining_keeps_names(before, @id_limit, more.bytes, more.id_limit, @bytes)
  @size += more.size
  @id_limit += more.id_limit
}

pub fn NameList.flag(edit self, id: Id) {
  proved require @get(id) is not none

  claim (old self).get(id) is some(was) and @get(id) == Listed { name: was.name, is_flagged: true }
  claim every other: Int { other == id or @get(other) == (old self).get(other) }

  spec before = @bytes
  @bytes[id * alignment + @name(id).size] = flagged_mark
  proof marking_keeps_names(before, @id_limit, id, @bytes)
}

// The same names in lower case, with the same Ids and marks.
pub fn NameList.in_lower_case(self) -> NameList {
  claim result.is_lower_case_of(self)

  NameList { bytes: @bytes.lower_ascii(), size: @size, id_limit: @id_limit }
}

// Visits the names whose ids aren't in the set, in order.
pub fn NameList.each_not_in<E>(self, ids: IdSet, visit: fn([u8]) fails E) {
  for id in 0..@id_limit {
    if @starts_name(id) & (not ids.has(id)) { visit(@name(id)) }
  }
}

pub inline fn NameList.starts_name(self, id: Id) -> Bool {
  claim if id < @id_limit { result == (@get(id) is not none) }

  id == 0 or @bytes[id * alignment - 1] <= flagged_mark
}

pub inline fn NameList.name(self, id: Id) -> [u8] {
  claim if @get(id) is some(listed) { result == listed.name }
  claim result.size == @bytes.skip(id * alignment, name_bytes) - id * alignment

  @bytes[id * alignment..@bytes.skip(id * alignment, name_bytes)]
}

// A bit for each Id of a NameList.
pub type IdSet { words: List<u64> }

pub spec fn IdSet.contains(self, id: Int) -> Bool {
  opaque

  0 <= id and id / 64 < @words.size and has_bit(@words[id / 64], id % 64)
}

pub fn IdSet.new(list: NameList) -> IdSet {
  claim every id: Id { not result.contains(id) }

  IdSet { words: List.filled(list.id_limit / 64 + 1, 0) }
}

pub fn IdSet.has(self, id: Id) -> Bool {
  claim result == @contains(id)

  (@words[id / 64] >> (id % 64)) & 1 == 1
}

pub fn IdSet.is_empty(self) -> Bool {
  claim result == every id: Id { not @contains(id) }

  at = @words.find_where(word => word != 0) else return true
  prove @contains(at * 64 + @words[at].trailing_zeros())
  false
}

pub fn IdSet.count(self) -> Size { @words.sum(word => word.count_ones()) }

// This takes no branch, so it suits a condition that's hard to predict.
pub inline fn IdSet.add_if(edit self, id: Id, condition: Bool) {
  claim every other: Id {
    @contains(other) == ((old self).contains(other) or (condition and other == id))
  }

  @words[id / 64] |= u64(Int(condition)) << (id % 64)
}

pub fn IdSet.add_all(edit self, other: IdSet) {
  require other.words.size == @words.size

  claim every id: Id {
    @contains(id) == ((old self).contains(id) or other.contains(id))
  }

  for i, word in other.words { @words[i] |= word }
}

const lanes = 8

// A slot is 0 if it's empty. Otherwise its low bits are an Id, and the rest are from the name's
// hash. No two slots of a bucket have the same bits of hash.
type Bucket = [u32; lanes]

type Slots { buckets: List<Bucket>, id_mask: u32 }
  claim @buckets.size > 0 and (@id_mask & (@id_mask +% 1)) == 0

pub type NameSet {
  pub readonly list: NameList,
  slots: Slots,
  overflow: Map<List<u8>, Id>,  // The names that are too long for a slot, or found none.
}
  claim @slots.lead_into(@list) and are_listed(@overflow, @list)
  claim every id: Id { is_indexed(id, @list, @slots, @overflow) }
  claim @list.has_no_repeats()

// Returns none if a name is listed twice.
pub simd fn NameSet.of(take list: NameList) -> NameSet? {
  claim (result is not none) == list.has_no_repeats()
  claim if result is some(set) { set.list == list }

  var slots = Slots.new(list), overflow = Map<List<u8>, Id>()
  for id in 0..list.id_limit {
    invariant slots.lead_into(list) and are_listed(overflow, list)
    invariant every _, earlier in overflow { earlier < id }
    invariant every earlier in 0..id { is_indexed(earlier, list, slots, overflow) }

    if not list.starts_name(id) { continue }
    name = list.name(id)
    if name.size < window and slots.claim_slot(hash(list.bytes, id * alignment, name.size), id) {
      continue
    }

    if overflow.has(name) { return none }
    overflow[name] = id
  }

  // A name that's listed twice is refused a slot the second time, since its hash is the same.
  for name, id in overflow {
    invariant every other, other_id in overflow {
      _rest.has(other) or has_no_twin_in_slots(other_id, list, slots)
    }

    if name.size >= window { continue }
    prove list.has_name(id, name)
    proof listed_has_bytes(list.bytes, list.id_limit, id)
    twin = slots.guess(hash(list.bytes, id * alignment, name.size))
    if twin != id and list.is_named(twin, list.bytes, id * alignment, name.size, flagged_mark) {
      return none
    }
  }

  proof indexed_names_differ(list, slots, overflow)
  NameSet { list, slots, overflow }
}

fn Slots.new(list: NameList) -> Slots {
  claim result.lead_into(list)

  id_mask = u32((1 << min(list.id_limit.bit_width(), 32)) - 1)
  Slots { buckets: List.filled(list.size / (lanes / 2) + 1, [u32(0); lanes]), id_mask }
}

inline fn Slots.claim_slot(edit self, hash: u64, id: Id) -> Bool {
  claim if result { @hold(hash, id) } else { id > @id_mask or @are_closed_to(hash) }
  claim every other: u64 {
    if (old self).are_closed_to(other) { @are_closed_to(other) }
  }

  claim every other: u64 {
    every held: Id {
      if (old self).hold(other, held) { @hold(other, held) }
    }
  }

  claim every held: Id {
    if @have_id(held) { held == id or (old self).have_id(held) }
  }

  if id > @id_mask or not @has_room_for(hash) { return false }
  spec before = self
  index = @bucket_of(hash)
  lane = first_lane(k => @buckets[index][k] == 0)
  @buckets[index][lane] = (u32.wrap(hash) & ~@id_mask) | u32(id)
  proof filling_keeps_slots(before, self, hash, id, lane)
  true
}

// Once this is false it stays false, since a bucket is never emptied.
inline fn Slots.has_room_for(self, hash: u64) -> Bool {
  claim result == not @are_closed_to(hash)

  (@buckets[@bucket_of(hash)][lanes - 1] == 0) & (@matching_lane(hash) == lanes)
}

inline fn Slots.guess(self, hash: u64) -> Id {
  claim @have_id(result)
  claim every id: Id {
    if @hold(hash, id) { result == id }
  }

  @buckets[@bucket_of(hash)][@matching_lane(hash) % lanes] & @id_mask
}

// Looks up the `size` bytes at `start`.
pub inline fn NameSet.find(self, text: [u8], start: Size, size: Size) -> Id? {
  proved require start + size <= text.size and is_word(text[start..start + size])

  // It's found if and only if it's the whole of a name in the list.
  claim if result is some(id) { @list.has_name(id, text[start..start + size]) }
  claim every id: Id {
    if @list.has_name(id, text[start..start + size]) { result == id }
  }

  if size < window {
    word_hash = hash(text, start, size)
    id = @guess(word_hash)
    if @list.is_named(id, text, start, size, flagged_mark) { return id }

    // If the table had this name, it would have been given a slot.
    if @slots.has_room_for(word_hash) and @list.id_limit <= @slots.id_mask { return none }
  }

  @overflow.get(text[start..start + size])
}

// Returns the only Id that a name with this hash can have, if it has a slot. For any other word it
// returns an arbitrary one.
pub inline fn NameSet.guess(self, hash: u64) -> Id {
  claim @list.is_guess(result)

  @slots.guess(hash)
}

pub inline fn NameSet.prefetch_bucket(self, hash: u64) {
  @slots.buckets.prefetch(@slots.bucket_of(hash))
}

pub inline fn NameSet.prefetch_name(self, id: Id) {
  @list.bytes.prefetch(id * alignment)
  @list.bytes.prefetch(id * alignment + window - 1)
}

// Whether the word of `size` bytes at `start` is the name that has this Id, and isn't flagged.
pub inline fn NameSet.is_plain(self, id: Id, text: [u8], start: Size, size: Size) -> Bool {
  proved require @list.is_guess(id)
  proved require start + size <= text.size and is_word(text[start..start + size])

  claim result
    == (size < window
      and @list.get(id) == Listed { name: text[start..start + size], is_flagged: false })

  @list.is_named(id, text, start, size, plain_mark)
}

// A word that fills the window is never taken for a name, since it may go on.
inline fn NameList.is_named(
  self,
  id: Id,
  text: [u8],
  start: Size,
  size: Size,
  max_mark: u8,
) -> Bool {
  require size <= window
  proved require @is_guess(id) and max_mark <= flagged_mark
  proved require start + size <= text.size and is_word(text[start..start + size])

  claim result
    == (size < window
      and @get(id) is some(listed)
      and listed.name == text[start..start + size]
      and (max_mark == flagged_mark or not listed.is_flagged))

  name = @bytes[id * alignment..][..window + 1]
  word = text[start..][..window]
  proof window_shows_name(self, id, text[start..start + size])
  (common_size(name, word) >= size) & (name[size] <= max_mark)
}

// How many of their first bytes are the same, up to one less than the window.
inline fn common_size(a: [u8], b: [u8]) -> Size {
  require a.size >= window, b.size >= window

  claim result < window and (result == window - 1 or a[result] != b[result])
  claim every k in 0..result { a[k] == b[k] }

  (masks.bitmask_x32(k => a[k] != b[k]) | (1 << (window - 1))).trailing_zeros()
}

// `size` is the size of the name that has this Id.
pub inline fn NameSet.is_flagged(self, id: Id, size: Size) -> Bool {
  claim if @list.get(id) is some(listed) and listed.name.size == size {
    result == listed.is_flagged
  }

  @list.bytes[id * alignment + size] == flagged_mark
}

inline fn Slots.bucket_of(self, hash: u64) -> Size {
  claim result == bucket_index(hash, @buckets.size)

  Int(hash.mul_high(u64(@buckets.size)))
}

inline fn Slots.matching_lane(self, hash: u64) -> Size {
  claim result <= lanes and (result == lanes or @match_at(hash, result))
  claim every k in 0..result { not @match_at(hash, k) }

  bucket = @buckets[@bucket_of(hash)]
  first_lane(k => (bucket[k] ^ u32.wrap(hash)) & ~@id_mask == 0)
}

// Returns `lanes` if none passes.
inline fn first_lane(passes: fn(Int) -> Bool) -> Size {
  var passing: u32 = 0
  for k in 0..lanes {
    passing |= if passes(k) { u32(1) << k } else { 0 }
  }

  (passing | (1 << lanes)).trailing_zeros()
}

// The `window` bytes that begin `size` before the middle of this keep just a word's own bytes.
const keep_mask: List<u8> = List.filled_by(2 * window, i => if i < window { u8(255) } else { 0 })

// Hashes the `size` bytes at `start`.
pub inline fn hash(text: [u8], start: Size, size: Size) -> u64 {
  require size <= window

  // The bytes after them make no difference.
  claim start + size <= text.size and result == hash_of(text[start..start + size])

  word = text[start..][..window]
  keep = keep_mask[window - size..][..window]
  var parts = [u64(0); 4]
  for k in 0..4 {
    invariant every done in 0..k { parts[done] == part_of(text[start..start + size], done) }

    parts[k] = word.load_le64(8 * k) & keep.load_le64(8 * k)
    proof mask_keeps_word(word, keep, text[start..start + size], k)
  }

  mix_parts(parts[0], parts[1], parts[2], parts[3])
}

inline fn mix_parts(a: u64, b: u64, c: u64, d: u64) -> u64 {
  mix(a ^ 0x9e3779b97f4a7c15, b ^ 0xd6e8feb86659fd93)
    ^ mix(c ^ 0xa0761d6478bd642f, d ^ 0xe7037ed1a0b428db)
}

inline fn mix(a: u64, b: u64) -> u64 { (a *% b) ^ a.mul_high(b) }
