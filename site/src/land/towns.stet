// The seven towns, which send and receive all of the mail.
import shading { Vec2, vec2 }
import ../rules/sled { CabinId }

// A sled's tarpaulin has the color of the town that it's bound for.
pub table Town | title: Str     | at: Vec2       | hex: u32 | css_color: Literal {
  ansel        | "Port Ansel"   | vec2(34, 48)   | 0xf0503c | "#f0503c"
  ravensby     | "Ravensby"     | vec2(126, 20)  | 0xffc53a | "#ffc53a"
  tamarack     | "Tamarack"     | vec2(118, 88)  | 0x2fd6a8 | "#2fd6a8"
  kettle_creek | "Kettle Creek" | vec2(203, 46)  | 0xd070ff | "#d070ff"
  coldfoot     | "Coldfoot"     | vec2(38, 126)  | 0xa8e040 | "#a8e040"
  wolverine    | "Wolverine"    | vec2(292, 28)  | 0xff8a2a | "#ff8a2a"
  last_chance  | "Last Chance"  | vec2(286, 124) | 0xff7ab8 | "#ff7ab8"
}

// The towns' post offices are the first cabins to be built, in the order of the table.
pub fn Town.cabin(self) -> CabinId { Int(self) }

pub fn town_at(cabin: CabinId) -> Town? { Town.all.first_where(town => town.cabin() == cabin) }

const cabin_names: [Str; _] = [
  "Halfway House", "Birch Point", "Moose Lick", "Otter Slide", "Widow's Stove", "Hare Hollow",
  "Tin Cup", "Lynx Crossing", "Old Woman", "Ptarmigan", "Burnt Stump", "Sourdough", "Fox Run",
  "Owl's Rest", "Two Kettles", "Marten Bend", "Frostbite", "Lost Mitten", "Jay Camp", "Windy Gap",
]

// The name for the relay cabin that's built after this many others.
pub fn cabin_name(number: Int) -> Text {
  (round, name) = (number / cabin_names.size, cabin_names[number % cabin_names.size])
  if round == 0 { name } else { "{name} {round + 1}" }
}
