// Records for the tests of several modules.
import ./mill { LotId, Mill }
import ./records { Records }

pub const sample_lots: Str = embed "../sample/lots.csv"
pub const sample_transfers: Str = embed "../sample/transfers.csv"

pub fn sample() -> Records { records.read(sample_lots, sample_transfers) }

// The sample, as if no transfer into these lots had been entered.
pub fn sample_without(gaps: [Str]) -> Records {
  records.read(sample_lots, without(sample_transfers, gaps))
}

fn without(transfers: Str, gaps: [Str]) -> Text {
  transfers.lines().filter(row => not gaps.any(gap => row.contains(",{gap},"))).join("\n")
}

// The sample with a re-dyed batch and a repacked carton. The new transfers are on lines 30 to 35.
pub const reworked_lots: Text = sample_lots + """
  D-305,batch,29,,,
  C-410,carton,14,Dune Resort,,
  C-411,carton,14,Dune Resort,,
  C-412,carton,20,Alpine Spa,,
  C-413,carton,38,Linen & Co,,

  """

pub const reworked_transfers: Text = sample_transfers + """
  D-304,D-305,30
  D-305,C-410,14
  D-305,C-411,14
  C-405,C-412,20
  C-405,C-413,18
  D-301,C-413,20

  """

pub fn reworked() -> Records { records.read(reworked_lots, reworked_transfers) }

pub fn reworked_without(gaps: [Str]) -> Records {
  records.read(reworked_lots, without(reworked_transfers, gaps))
}

// Yarn Y and roll R go into D-1, which is re-dyed 999 times by two transfers each, and packed as
// carton C, which is bad. The transfers are recorded last step first.
pub fn long_rework() -> Records {
  var lots = "lot,stage,kg,customer,mark\nY,yarn,10,,\nR,roll,10,,\nC,carton,10,,bad\n"
  var transfers = "from,to,kg\nD-1000,C,10\n"
  for number in 1..=1000 { lots.add("D-{number},batch,10,,\n") }
  for number in reverse 1..1000 { transfers.add("D-{number},D-{number + 1},5\n".repeat(2)) }
  records.read(lots, transfers + "R,D-1,10\nY,R,10\n")
}

pub fn id_of(mill: Mill, name: Str) -> LotId { mill.find(name) else panic("there's no {name}") }
pub fn names(mill: Mill, ids: [LotId]) -> Text { ids.map(id => mill.lots[id].name).join(" ") }

// One of the ways to write a name so that it looks the same. The lists below have the choices.
pub data Spelling { hidden: [Piece; 4], spaces: [Piece; 2], ends: [Piece; 2] }
pub type Piece = Int where 0 <= it <= 4

const hidden: List<Text> = ["", "\u{200b}", "\u{2060}", "\u{feff}", "\u{feff}\u{200b}"]
const spaces: List<Text> = [" ", "  ", "\u{a0}", " \u{200b} ", "\u{3000}\u{202f}"]
const ends: List<Text> = ["", " ", "\u{a0}", "\u{200b} ", " \u{2060}"]

pub fn Spelling.of(self, name: Str) -> Text {
  var written = ends[@ends[0]], space_count = 0
  for at, char in name.char_list() {
    if char == ' ' {
      written.add(spaces[@spaces[space_count % 2]])
      space_count += 1
    } else {
      written.push_char(char)
    }

    written.add(hidden[@hidden[at % 4]])
  }

  written + ends[@ends[1]]
}

// Spells each name in turn in one of these ways.
pub fn records_spelled(ways: [Spelling; 9]) -> Records {
  lots = """
    lot,stage,kg,customer
    {ways[0].of("Dye 1")},batch,2,
    {ways[1].of("Box 1 A")},carton,1,{ways[2].of("Alp Hôtel Spa")}
    {ways[3].of("Box 2")},carton,1,{ways[4].of("Alp Hôtel Spa")}
    """
  transfers = """
    from,to,kg
    {ways[5].of("Dye 1")},{ways[6].of("Box 1 A")},1
    {ways[7].of("Dye 1")},{ways[8].of("Box 2")},1
    """
  records.read(lots, transfers)
}

pub fn customer_spaced_three_ways() -> Records {
  lots = """
    lot,stage,kg,customer
    D-1,batch,30,
    C-1,carton,10,Alp Hotel
    C-2,carton,10,Alp  Hotel
    C-3,carton,10,"Alp
    Hotel"
    """
  records.read(lots, "from,to,kg\nD-1,C-1,10\nD-1,C-2,10\nD-1,C-3,10")
}
