part of name_set

spec fn is_packed(bytes: [u8], id_limit: Int) -> Bool {
  id_limit >= 0
    and bytes.size == id_limit * alignment + padding
    and (every at in 0..bytes.size { name_bytes.has(bytes[at]) or bytes[at] <= flagged_mark })
    and (every at in id_limit * alignment..bytes.size { bytes[at] == 0 })
    and (id_limit == 0 or bytes[id_limit * alignment - 1] <= flagged_mark)
}

spec fn listed_at(bytes: [u8], id_limit: Int, id: Int) -> Listed? {
  opaque

  claim if result is not none { 0 <= id < id_limit }

  if not (0 <= id < id_limit and id * alignment < bytes.size) { return none }
  if id > 0 and bytes[id * alignment - 1] > flagged_mark { return none }
  end = bytes.skip(id * alignment, name_bytes)
  Listed { name: bytes[id * alignment..end], is_flagged: bytes.get(end) == flagged_mark }
}

proof fn listed_has_bytes(bytes: [u8], id_limit: Int, id: Int) {
  require is_packed(bytes, id_limit)
  claim (listed_at(bytes, id_limit, id) is not none)
    == (0 <= id < id_limit and (id == 0 or bytes[id * alignment - 1] <= flagged_mark))
  claim if listed_at(bytes, id_limit, id) is some(listed) {
    end = id * alignment + listed.name.size
    appears_at(bytes, listed.name, id * alignment)
      and (every byte in listed.name { name_bytes.has(byte) })
      and end == bytes.skip(id * alignment, name_bytes)
      and end < id_limit * alignment
      and bytes[end] == if listed.is_flagged { flagged_mark } else { plain_mark }
  }
}

proof fn pushing_keeps_names(was: [u8], was_limit: Int, name: [u8], now: [u8]) {
  spec start = was_limit * alignment
  spec now_limit = was_limit + name.size / alignment + 1

  require is_packed(was, was_limit), is_word(name), now.size == now_limit * alignment + padding
  require every at in 0..now.size {
    now[at]
      == if at < start { was[at] } else if at < start + name.size { name[at - start] } else { 0 }
  }

  claim is_packed(now, now_limit)
  claim listed_at(now, now_limit, was_limit) == Listed { name, is_flagged: false }
  claim every id: Int {
    id == was_limit or listed_at(now, now_limit, id) == listed_at(was, was_limit, id)
  }
}

proof fn joining_keeps_names(a: [u8], a_limit: Int, b: [u8], b_limit: Int, now: [u8]) {
  require is_packed(a, a_limit), is_packed(b, b_limit), now == a[..a_limit * alignment] + b

  spec limit = a_limit + b_limit
  claim is_packed(now, limit)
  claim every id: Int {
    listed_at(now, limit, id)
      == if id < a_limit { listed_at(a, a_limit, id) } else { listed_at(b, b_limit, id - a_limit) }
  }
}

proof fn marking_keeps_names(was: [u8], limit: Int, id: Int, now: [u8]) {
  require is_packed(was, limit), listed_at(was, limit, id) is not none

  spec end = was.skip(id * alignment, name_bytes)

  require end < was.size and now == was.with_item_at(end, flagged_mark)

  claim is_packed(now, limit)
  claim listed_at(was, limit, id) is some(listed)
    and listed_at(now, limit, id) == Listed { name: listed.name, is_flagged: true }
  claim every other: Int {
    other == id or listed_at(now, limit, other) == listed_at(was, limit, other)
  }
}
