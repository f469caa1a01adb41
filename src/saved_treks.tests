// Plans to save, and files to open, for the tests of trek.json's text and of the folder.
import ./plan { Plan }
import ./sample { salkantay }
import ./variations { pick }

pub fn approved_sample() -> Plan {
  var plan = Plan.new(salkantay())
  plan.approve(1)
  plan
}

pub const first_release: [u8] = embed "golden/first-release.json"
pub const before_rations: [u8] = embed "golden/before-rations.json"

// What an editor, another program or a slip of the hand can do to the file. Each u16 chooses a
// place.
pub type Retouch =
  | mark
  | windows_lines
  | one_line
  | decimal_points
  | escaped_letters
  | in_checksum(scrap: u8)
  | insert(place: u16, scrap: u8)
  | replace_value(line: u16, scrap: u8)
  | remove_line(line: u16)
  | repeat_line(line: u16)
  | cut(place: u16)

pub type Retouches = List<Retouch> where it.size <= 3

pub const mark = "\u{feff}"

const scraps: List<Text> = [
  `\ud83d`,
  `\u0000`,
  `\n`,
  "\u{feff}",
  "é",
  " ",
  "null",
  "[]",
  `""`,
  "0",
  "-1",
  "1e3",
  "1e999",
]

fn retouch(text: [u8], change: Retouch) -> List<u8> {
  var lines = text.split('\n').map(line => copy line)
  match change {
    :mark => return concat([mark, text])
    :windows_lines => return text.replace("\n", "\r\n")
    :one_line => return text.replace("\n", "")
    :decimal_points => return text.replace("00,", "00.0,")
    :escaped_letters => return text.replace(`"c`, `"\u0063`)
    :in_checksum(scrap) =>
      return text.replace(`"checksum": "`, `"checksum": "` + pick(scraps, scrap))
    :insert(place, scrap) => {
      at = place % (text.size + 1)
      return concat([text[..at], pick(scraps, scrap), text[at..]])
    }
    :cut(place) => return copy text[..place % (text.size + 1)]
    :replace_value(index, scrap) => {
      edit line = lines[index % lines.size]
      comma = if line.ends_with(",") { "," } else { "" }
      line = concat([line.cut(':').0, ":", pick(scraps, scrap), comma])
    }
    :remove_line(index) => lines.remove(index % lines.size)
    :repeat_line(index) => lines.insert(index % lines.size, lines[index % lines.size])
  }

  lines.join("\n")
}

pub fn retouched(changes: [Retouch]) -> List<u8> {
  var text = copy before_rations
  for change in changes { text = retouch(text, change) }
  text
}
