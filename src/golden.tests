// The files in golden/: each whole report that a test expects, and the longer inputs.
const files = embed "golden/"

pub fn golden_text(name: Str) -> Text {
  (_, bytes) = files.first_where(file => file.0 == name) else panic("a test names a golden file")
  bytes.utf8_lossy()
}
