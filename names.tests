test "names are found where a Map finds them" (added: List<Text>, others: List<Text>) {
  var names = Names.new(), plain = Map<Text, Size>()
  for name in added {
    expect names.position(name) == plain.get(name)
    if plain.has(name) { continue }
    plain[name] = plain.size
    names.add(name)
  }

  for name in added + others { expect names.position(name) == plain.get(name) }
}

test "names that differ in any one byte, or only in size, are told apart" {
  var names = Names.new(), all = List<Text>()
  for size in 0..50 {
    all.push("a".repeat(size))
    for at in 0..size { all.push("a".repeat(at) + "b" + "a".repeat(size - at - 1)) }
  }

  for name in all {
    expect names.position(name) is none
    names.add(name)
  }

  for at, name in all { expect names.position(name) == at }
}
