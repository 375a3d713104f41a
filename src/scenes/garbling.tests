// Draws the lines that a viewer might send by mistake. Most are made from an upload, so that it
// shows in the run `r` if any part of one is carried out.

const max_line_size = 4 << 20
const upload = `{"id":1,"op":"upload","run":"r","samples":[{"stack":["f"]}]}`

table Space | byte: u8 {
  space     | ' '
  tab       | '\t'
  cr        | '\r'
}

// UTF-8 that's neither blank nor an object with an integer id.
table Other | text: Str {
  list      | "[1]"
  number    | "1"
  no_id     | `{"op":"upload","run":"r","samples":[{"stack":["f"]}]}`
  quoted_id | `{"id":"1","op":"upload","run":"r","samples":[{"stack":["f"]}]}`
  form_feed | "\u{c}"
  http      | "POST / HTTP/1.1\r"
  tls       | "\u{16}\u{3}\u{1}\u{2}\u{0}\u{1}"
}

pub type Spaces = List<Space> where it.size <= 3
pub type HighByte = u8 where it >= 0x80

// How far over the limit a line is. One that's 60 over has a whole upload beyond it.
pub type Excess = Int where 1 <= it <= 70

pub type DrawnLine =
  | upload(after: Spaces)
  | blank(Spaces)
  | cut_short(at: u8)
  | followed_by(Other)
  | other(Other)
  | latin1(at: u8, byte: HighByte)
  | too_long(Excess)

pub type DrawnLines = List<DrawnLine> where it.size <= 6

pub fn DrawnLine.bytes(self) -> List<u8> {
  match self {
    :upload(spaces) => concat([upload, spaces.map(space => space.byte)])
    :blank(spaces) => spaces.map(space => space.byte)
    :cut_short(at) => copy upload.bytes[..1 + Int(at) % (upload.size - 1)]
    :followed_by(other) => concat([upload, other.text])
    :other(other) => copy other.text.bytes
    :latin1(at, byte) => {
      var bytes = copy upload.bytes
      bytes.insert(Int(at) % (upload.size + 1), byte)
      bytes
    }
    :too_long(excess) => concat([" ".repeat(max_line_size + excess - upload.size), upload])
  }
}
