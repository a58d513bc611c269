import system { FileTime }
import ./batch { Original, OriginalFile, Shoot }

// A part of an original's name, and the ways in which a laptop may spell it.
table Piece | spellings: Str {
  word      | "pier Pier PIER"
  number    | "1"
  dot       | "."
  at        | "@"
  acute     | "é É e\u{301} E\u{301}"
  two_marks | "ệ Ệ e\u{323}\u{302} Ê\u{323}"
  cyrillic  | "й Й и\u{306}"
  kana      | "が か\u{3099}"
}

data Spelled { piece: Piece, sent: u8, returned: u8 }
type Label = no_label | square | wide
type Extension = jpg | jpeg | png

fn Piece.spelled(self, choice: u8) -> Text {
  spellings = @spellings.words().list()
  spellings[Int(choice) % spellings.size]
}

fn file_name(original: Str, label: Label, extension: Extension) -> Text {
  "{original}{if label is :no_label { "" } else { "@{label.name}" }}.{extension.name}"
}

// Traces a preview in a folder that holds just one unknown file.
fn trace_beside(preview_path: Str, unknown_path: Str) -> Trace {
  preview = Preview { path: preview_path, fingerprint: "as sent", has_arrived: true }
  raw = OriginalFile { path: "quay/raw", size: 9, modified: FileTime.from_seconds(0) }
  originals = [Original { name: "raw", files: [raw], previews: [preview] }]
  sent = Batch { sent_at: Moment.epoch(), shoots: [Shoot { folder: "quay", originals }] }
  Returned(sent, [Found { path: unknown_path, size: 9, fingerprint: "edited" }]).trace(preview)
}

test "an edited preview is known by its picture's name, however that's spelled or labeled" (
  name: List<Spelled>,
  labels: (Label, Label),
  extension: Extension,
) {
  sent = name.map(each => each.piece.spelled(each.sent)).join("")
  returned = name.map(each => each.piece.spelled(each.returned)).join("")
  preview = "quay/{file_name("a{sent}", labels.0, :jpg)}"
  edited = "picks/{file_name("a{returned}", labels.1, extension)}"
  expect trace_beside(preview, edited) == :uncertain(edited)
  expect trace_beside(preview, "picks/{file_name("á{returned}", labels.1, extension)}") is :gone
}
