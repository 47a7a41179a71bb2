// The names of a metric's labels. A key is the same label as an ordinary one of that name.

pub type LabelName =
  | named(List<u8>)
  | metric_name  // of a metric whose name is outside text
  | any_key      // stands for all of the keys that aren't known

// The value of a label that a call doesn't have.
pub const absent = -1

// In an enum's text, this comes after the part that's shown. lower/enums.go says why.
const type_mark: List<u8> = concat([[0xff, 0], "type "])

pub fn shown_value(text: [u8]) -> Text { text.cut_bytes(type_mark).0.utf8_lossy() }
