// The keys that a menu can use, in the order in which it reads them out.
import json { Json }

pub table Key | symbol: Str {
  one         | "1"
  two         | "2"
  three       | "3"
  four        | "4"
  five        | "5"
  six         | "6"
  seven       | "7"
  eight       | "8"
  nine        | "9"
  zero        | "0"
  pound       | "#"
}

pub Key is Json {
  fn written_as(self) -> Text { @symbol }
}

// Reads a key sequence such as "2 1", "2-1" or "21".
pub fn parse(text: Str) -> List<Key>? {
  var keys = List<Key>()
  for char in text.chars {
    if char is ' ' | '-' { continue }
    keys.push(try Key.all.first_where(key => key.symbol == "{char}"))
  }

  keys
}

pub fn written(keys: [Key]) -> Text { keys.map(key => key.symbol).join(" ") }

expect parse("# 2-0") == [:pound, :two, :zero]
expect parse("2*") is none

test "a written sequence reads back" (keys: List<Key>) { expect parse(written(keys)) == keys }
