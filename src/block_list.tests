type Count = Int where 1 <= it <= 5
type Step = seek(u8) | insert(Count) | remove

test "a BlockList agrees with a plain list" (steps: List<Step>) {
  var list = BlockList<Int>.new(each(1, 3)), plain = List<Int>(), cursor = 0, next = 0
  for step in steps {
    match step {
      :seek(place) => {
        cursor = Int(place) % (plain.size + 1)
        list.seek(item => plain[..cursor].has(item))
      }
      :insert(count) => for _ in 0..count {
        list.insert_before_cursor(next)
        plain.insert(cursor, next)
        cursor += 1
        next += 1
      }
      :remove => if cursor < plain.size {
        list.remove_after_cursor()
        plain.remove(cursor)
      }
    }

    expect list.before_cursor() == plain.get(cursor - 1)
    expect list.after_cursor() == plain.get(cursor)
    expect list.blocks.flat_map(items => items) == plain
  }
}
