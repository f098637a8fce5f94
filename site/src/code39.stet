// Code 39 barcodes, for just the characters that a box's number has.

const narrow = 1
const wide = 3

// Both are measured in narrow bars.
pub data Bar { key left: Int, width: Int }

// A character is five bars with four spaces between them, each of which is narrow or wide.
table pattern(character: Char) -> Str {
  '0'  => "nnnwwnwnn"
  '1'  => "wnnwnnnnw"
  '2'  => "nnwwnnnnw"
  '3'  => "wnwwnnnnn"
  '4'  => "nnnwwnnnw"
  '5'  => "wnnwwnnnn"
  '6'  => "nnwwwnnnn"
  '7'  => "nnnwnnwnw"
  '8'  => "wnnwnnwnn"
  '9'  => "nnwwnnwnn"
  'R'  => "wnnnnnwwn"
  '-'  => "nwnnnnwnw"
  '*'  => "nwnnwnwnn"
  else => panic("a box's number has no such character")
}

pub fn bars(text: Str) -> List<Bar> {
  var found = List<Bar>(), left = 0
  for character in "*{text}*".chars {
    for i, element in pattern(character).bytes {
      width = if element == 'w' { wide } else { narrow }
      if i % 2 == 0 { found.push(Bar { left, width }) }
      left += width
    }

    left += narrow
  }

  found
}

test "every character has its own pattern, with two wide bars and one wide space" {
  var seen = Set<Text>()
  for character in "0123456789R-*".chars {
    elements = pattern(character)
    expect [0, 2, 4, 6, 8].count(i => elements[i] == 'w') == 2
    expect [1, 3, 5, 7].count(i => elements[i] == 'w') == 1
    seen.add(elements)
  }

  expect seen.size == 13
}

test "a character lies between the start and stop marks" {
  expect bars("1").map(bar => bar.width) == [1, 1, 3, 3, 1, 3, 1, 1, 1, 3, 1, 1, 3, 3, 1]
  expect bars("1").map(bar => bar.left) == [0, 4, 6, 10, 14, 16, 20, 24, 26, 28, 32, 36, 38, 42, 46]
}

// In Code 39, a digit's five bars weigh 1, 2, 4, 7 and 0, and a total of 11 stands for zero.
test "a digit's wide bars add up to it" {
  for character in "0123456789".chars {
    elements = pattern(character)
    weight = [(0, 1), (2, 2), (4, 4), (6, 7)].sum(((at, worth)) => if elements[at] == 'w' {
      worth
    } else {
      0
    })

    expect character.to_digit(10) == weight % 11 and elements[3] == 'w'
  }
}
