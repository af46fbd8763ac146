fn listed(word: Str) -> Run {
  :command(:list(run)) = parse("LIST {word}") else panic("LIST gives a :list")
  run
}

test "a run can be written as a range, or in parts in any order" {
  word = each("onyx:3-5", "onyx:3+onyx:4+onyx:5", "onyx:5+onyx:3-4", "onyx:03-5")
  expect listed(word) == Run { block: "onyx", first: 3, last: 5 }
}

expect listed("onyx:1-999").size() == 999

expect listed("onyx:3+onyx:5") fails :gap
expect listed("onyx:3+onyx:3+onyx:5") fails :gap  // The repeat doesn't make up for the gap.
expect listed("onyx:3+jade:4") fails :mixed_blocks
expect listed("onyx:3-4+onyx:4-5") fails :repeated_slab

test "a misspelled run is refused" {
  word =
    each("onyx", "onyx:", ":1", "Onyx:1", "onyx:0", "onyx:1000", "onyx:5-3", "onyx:1-", "onyx:1+")
  expect listed(word) fails :malformed
}

expect listed("{"x".repeat(33)}:1") fails :malformed
expect listed("onyx:99999999999999999999") fails :malformed
expect parse("LIST") fails :malformed
expect parse("list onyx:1") fails :unknown_command
expect parse([0xff]) fails :unknown_command

test "three slabs are a run exactly when they count up by one in the same block" {
  chosen = List.filled_by(3, _ => (each("onyx", "jade"), each(1..5)))
  word = chosen.map(((block, number)) => "{block}:{number}").join("+")
  [(block, first), second, third] = chosen.sorted()[..] else panic("there are three")
  if second == (block, first + 1) and third == (block, first + 2) {
    expect listed(word).slabs().map(slab => slab.1) == [first, first + 1, first + 2]
  } else {
    expect listed(word) fails _
  }
}

test "three ranges are a run exactly when they have no gap and no slab twice" {
  ranges = List.filled_by(3, _ => {
    first = each(1..=4)
    (first, each(first..=4))
  })

  word = ranges.map(((first, last)) => "onyx:{first}-{last}").join("+")
  named = ranges.flat_map(((first, last)) => List.filled_by(last - first + 1, i => first + i))
  numbers = Set.of(named).keys().sorted()
  if numbers != List.filled_by(numbers.size, i => numbers[0] + i) {
    expect listed(word) fails :gap
  } else if numbers.size < named.size {
    expect listed(word) fails :repeated_slab
  } else {
    expect listed(word).slabs().map(slab => Int(slab.1)) == numbers
  }
}

test "no line makes the parser panic" (line: List<u8>, words: List<Text>) {
  _ = parse(line) catch _ {}
  _ = parse(words.join(" ")) catch _ {}
}
