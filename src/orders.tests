const example = """
  \{"rolls": [\{"name": "A", "length": 9000, "width": 900,
              "flaws": [\{"along": 10, "across": 890, "length": 5, "width": 50}]},
             \{"name": "B", "length": 5000, "width": 1400}],
   "sails": [\{"name": "jib", "panels": [
               \{"name": "head", "length": 700, "width": 300, "thread": "length"}]},
             \{"name": "main", "pairs": [["port", "starboard"]], "panels": [
               \{"name": "port", "length": 800, "width": 400, "thread": "width"},
               \{"name": "starboard", "length": 800, "width": 400, "thread": "width"}]}]}
  """

fn refusal(from: Str, to: Str) -> Text {
  _ = parse(example.replace(from, to)) catch e { return e.message }
  "accepted"
}

test "panels are numbered through the order, and know their sails and mates" {
  order = parse(example)
  expect order.sails.map(sail => sail.panels) == [[0], [1, 2]]
  expect order.panels.map(panel => panel.mate) == [none, 2, 1]
  expect order.label(2) == "main/starboard"
}

test "the thread decides which side lies along the roll" {
  sizes = parse(example).panels.map(panel => (panel.roll_length(), panel.roll_width()))
  expect sizes == [(700, 300), (400, 800), (400, 800)]
}

test "an order that contradicts itself is refused" {
  expect refusal(`"B"`, `"A"`) == "two rolls are named A"
  expect refusal(`"jib"`, `"main"`) == "two sails are named main"
  expect refusal(`"starboard"`, `"port"`) == "two panels of main are named port"
  expect refusal(`"starboard"]`, `"head"]`) == "sail main has no panel head to pair"
  expect refusal(`"starboard"]`, `"port"]`) == "main/port is paired twice"
  expect refusal(`"starboard"]`, `"starboard"], ["port", "starboard"]`)
    == "main/port is paired twice"
  expect refusal("890", "900") == "the flaw at 10-15 mm along, 900-950 mm across is off roll A"
  expect refusal(`{"name": "head", "length": 700, "width": 300, "thread": "length"}`, "")
    == "sail jib has no panels"
}

test "a bad value or a misspelled field is refused, with its place" {
  expect refusal("700", "0").contains("sails[0].panels[0].length")
  expect refusal("9000", "1000000001").contains("rolls[0].length")
  expect refusal("890", "-50") == `"rolls[0].flaws[0]": is off the roll`
  expect refusal(`, "thread": "length"`, "").contains("thread")
  expect refusal(`"pairs"`, `"pair"`).contains("pair")
  expect refusal(`"jib"`, each(`" "`, `"a\nb"`, `"\u001b[2J"`)).contains("must be printable")
}

test "a damaged order is read or refused, and never panics" (position: u16, new_byte: u8?) {
  var input = copy example.bytes
  index = Int(position) % input.size
  if new_byte is some(byte) { input[index] = byte } else { input.truncate(index) }
  _ = parse(input) catch _ { return }
}

test "a roll's used cloth is from 0 to its length" {
  expect refusal("9000", `9000, "used": ` + each("0", "9000")) == "accepted"
  expect refusal("9000", `9000, "used": 9001`) == "roll A has 9001 mm used of 9000 mm"
  expect refusal("9000", `9000, "used": -1`).contains("rolls[0].used")
}

test "the count of sections has to leave room for more" {
  expect refusal(`"sails"`, `"sections": 1000000000000000000, "sails"`) == "accepted"
  expect refusal(`"sails"`, `"sections": -1, "sails"`).contains("sections")
  expect refusal(`"sails"`, `"sections": 9223372036854775807, "sails"`)
    == "there are too many sections to number another"
}

test "a roll and a panel may each name a cloth" {
  order =
    parse(example.replace("5000", `5000, "cloth": "red"`).replace("700", `700, "cloth": "Red"`))
  expect order.rolls.map(roll => roll.cloth) == [none, "red"]
  expect order.panels.map(panel => panel.cloth) == ["Red", none, none]
}

test "a cloth that isn't a name is refused, with its place" {
  (length, place) = each(("5000", "rolls[1].cloth"), ("700", "sails[0].panels[0].cloth"))
  name = each(`""`, `" "`, `"a\nb"`, `"\u001b[2J"`, "7", "null")
  expect refusal(length, "{length}, \"cloth\": {name}").contains(place)
}

test "a pair's halves have to be of the same cloth, and plain is a cloth" {
  (port, starboard) = (each("", "red", "Red"), each("", "red", "Red"))
  var order = copy example
  for (half, name) in [("port", port), ("starboard", starboard)] {
    entry = "\"name\": \"{half}\""
    if name != "" {
      order = order.replace(entry, "{entry}, \"cloth\": \"{name}\"")
    }
  }

  if port == starboard {
    expect parse(order).panels[1].mate == 2
  } else {
    expect parse(order) fails InvalidOrder {
      message: "sail main pairs port and starboard, which are of different cloths",
    }
  }
}
