// Writes orders as their owner would. The JSON is spelled out here, and not left to the program's
// encoder, so that the tests check its field names. Optional fields are written only if given.
import server/scenarios { write_file }

fn object(fields: [(Str, Text?)]) -> Text {
  members = fields.filter_map(((name, value)) => "\"{name}\":{try value}")
  "\{{members.join(",")}}"
}

fn string(text: Str?) -> Text? { "\"{try text}\"" }

fn number(value: Int?) -> Text? { "{try value}" }

fn list(items: [Text]) -> Text? {
  if items.is_empty() { none } else { "[{items.join(",")}]" }
}

pub fn area(along: Int, across: Int, length: Int, width: Int) -> Text {
  object([
    ("along", number(along)),
    ("across", number(across)),
    ("length", number(length)),
    ("width", number(width)),
  ])
}

pub fn roll(
  name: Str,
  length: Int,
  width: Int = 900,
  cloth: Str? = none,
  used: Int? = none,
  flaws: [Text] = [],
) -> Text {
  object([
    ("name", string(name)),
    ("cloth", string(cloth)),
    ("length", number(length)),
    ("width", number(width)),
    ("used", number(used)),
    ("flaws", list(flaws)),
  ])
}

pub fn panel(
  name: Str,
  length: Int,
  width: Int,
  cloth: Str? = none,
  thread: Str = "length",
) -> Text {
  object([
    ("name", string(name)),
    ("cloth", string(cloth)),
    ("length", number(length)),
    ("width", number(width)),
    ("thread", string(thread)),
  ])
}

pub fn sail(name: Str, panels: [Text], pairs: [(Str, Str)] = []) -> Text {
  object([
    ("name", string(name)),
    ("pairs", list(pairs.map(((first, second)) => "[\"{first}\",\"{second}\"]"))),
    ("panels", list(panels)),
  ])
}

pub fn jib_piece(piece: Int, panel_name: Str, roll_name: Str, place: Text, state: Str) -> Text {
  object([
    ("piece", number(piece)),
    ("sail", string("jib")),
    ("panel", string(panel_name)),
    ("roll", string(roll_name)),
    ("area", place),
    ("state", string(state)),
  ])
}

pub fn order_json(
  rolls: [Text],
  sails: [Text],
  sections: Int? = none,
  pieces: [Text] = [],
) -> Text {
  object([
    ("rolls", list(rolls)),
    ("sails", list(sails)),
    ("sections", number(sections)),
    ("pieces", list(pieces)),
  ])
}

// Writes the file "order".
pub fn write_order(rolls: [Text], sails: [Text], sections: Int? = none, pieces: [Text] = []) {
  write_file("order", order_json(rolls, sails, sections, pieces))
}

// On a roll that's 100 wide, each of these panels is a section of its own.
pub fn small_jib() -> Text {
  sail("jib", [panel("foot", 200, 100), panel("head", 90, 100, thread: "width")])
}

// The order that each test begins with. It needs 300 mm of its roll.
pub fn small_order(roll_length: Int = 500) -> Text {
  order_json([roll("A", roll_length, 100)], [small_jib()])
}

// Each panel is 2000 long, and takes the roll's whole width.
pub fn write_jib_order(roll_length: Int, panels: [Str]) {
  write_order([roll("A", roll_length)], [sail("jib", panels.map(name => panel(name, 2000, 900)))])
}

pub fn paired_jib(panels: [Text]) -> Text { sail("jib", panels, [("port", "starboard")]) }
