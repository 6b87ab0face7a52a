// The messages between a run and a cutting table. Each is one line of JSON.
import json { Json }
import ./cloth { Area, Position }
import ./orders { Name }

// Pieces and sections are numbered from 1, since people write these numbers on the cloth.
pub type Number = Int where it >= 1

pub type Instruction = section(Section) | skip(PieceNumber)

// The cloth between `from` and `to` on a roll, and the pieces to cut from it.
pub data Section {
  section: Number,
  roll: Name,
  from: Position,
  to: Position,
  pieces: List<Outline>,
}

pub data Outline { piece: Number, sail: Name, panel: Name, area: Area }
pub data PieceNumber { piece: Number }

pub type Report = ready | cut(PieceNumber) | flaw(Flaw) | jam(Jam)

pub data Flaw { roll: Name, area: Area }
pub data Jam { ruined: Number? = none }

pub Instruction is Json { tag = :member("type") }
pub Report is Json { tag = :member("type") }
pub Flaw is Json

pub fn Instruction.line(self) -> Text { "{json.encode(self)}\n" }

pub fn Report.line(self) -> Text { "{json.encode(self)}\n" }

pub fn Instruction.parse(line: [u8]) -> Instruction { json.decode_strict<Instruction>(line) }

// Unknown fields are refused, so that a misspelled `ruined` can't pass for a harmless jam.
pub fn Report.parse(line: [u8]) -> Report { json.decode_strict<Report>(line) }

test "a table's reports are read" {
  expect Report.parse(`{"type":"ready"}`) == :ready
  expect Report.parse(`{"type":"cut","piece":3}`) == :cut(PieceNumber { piece: 3 })
  expect Report.parse(`{"type":"jam"}`) == :jam(Jam {})
  expect Report.parse(`{"type":"jam","ruined":3}`) == :jam(Jam { ruined: 3 })
  flaw = `{"type":"flaw","roll":"A","area":{"along":1,"across":2,"length":3,"width":4}}`
  expect Report.parse(flaw)
    == :flaw(Flaw { roll: "A", area: Area { along: 1, across: 2, length: 3, width: 4 } })
}

test "a report that can't be trusted is refused" {
  line = each("", `{"type":"done"}`, `{"type":"cut","piece":0}`, `{"type":"jam","piece":3}`)
  expect Report.parse(line) fails json.Error { .. }
}

test "instructions are written as the README shows them" {
  area = Area { along: 1, across: 2, length: 3, width: 4 }
  pieces = [Outline { piece: 7, sail: "jib", panel: "head", area }]
  expect Instruction.section(Section { section: 5, roll: "A", from: 0, to: 4, pieces }).line()
    == `{"type":"section","section":5,"roll":"A","from":0,"to":4,"pieces":[{"piece":7,"sail":"jib",`
      + `"panel":"head","area":{"along":1,"across":2,"length":3,"width":4}}]}`
      + "\n"
  expect Instruction.skip(PieceNumber { piece: 7 }).line() == `{"type":"skip","piece":7}` + "\n"
}
