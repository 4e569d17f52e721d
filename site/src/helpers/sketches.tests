// Short ways for the tests to write a board.
import ../rules/boards { Board }
import ../rules/lemmas { Argument, Id, Stage }

// Each row is a lemma, numbered from 1. "checked 2 3, sketched" has a checked argument that assumes
// lemmas 2 and 3, and a sketch that assumes nothing. "given" and "refuted" mark the lemma.
pub fn board_of(rows: [Str]) -> Board {
  var board = Board()
  for row in rows { _ = board.add(row) }
  for at, row in rows {
    for part in row.split(',') {
      words = part.words().list()
      match words {
        [] => {}
        ["given"] => board.change(at + 1, it => it.is_accepted = true)
        ["refuted"] => board.change(at + 1, it => it.is_refuted = true)
        else => board.change(at + 1, it => it.record(argument_of(words)))
      }
    }
  }

  board
}

fn argument_of(words: [Str]) -> Argument {
  stage = Stage.from_name(words[0]) else panic("an argument begins with its stage")
  Argument { title: words.join(" "), stage, assumes: words[1..].filter_map(word => word.to_int()) }
}

// With only six lemmas, generated arguments often form chains and circles.
pub type SmallId = Id where 1 <= it <= 6

pub type Entry =
  | outright(SmallId, Stage)
  | from_one(SmallId, Stage, SmallId)
  | from_two(SmallId, Stage, SmallId, SmallId)
  | both_ways(SmallId, Stage, SmallId)
  | accept(SmallId)
  | refute(SmallId)

// A longer list would refute or accept nearly every lemma, and leave nothing to work out.
pub type Entries = List<Entry> where it.size <= 16

pub fn generated_board(entries: [Entry]) -> Board {
  var rows = List.filled(6, Text())
  for entry in entries {
    match entry {
      :outright(id, stage) => rows[id - 1] += ",{stage.name}"
      :from_one(id, stage, other) => rows[id - 1] += ",{stage.name} {other}"
      :from_two(id, stage, first, second) => rows[id - 1] += ",{stage.name} {first} {second}"
      :both_ways(id, stage, other) => {
        rows[id - 1] += ",{stage.name} {other}"
        rows[other - 1] += ",{stage.name} {id}"
      }
      :accept(id) => rows[id - 1] += ",given"
      :refute(id) => rows[id - 1] += ",refuted"
    }
  }

  board_of(rows.map(row => row[..]))
}
