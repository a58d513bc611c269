// The record of one batch: the previews that went out, and the originals that they show.
import json { Json }
import system { FileTime }
import ./names

// Stands for a picture's contents, whatever its file is called.
pub type Fingerprint = Text

pub data Preview { path: Text, fingerprint: Fingerprint, has_arrived: Bool = false }

// Originals are too large to read, so they're known by their size and time.
pub data OriginalFile {
  path: Text,
  size: Int,
  modified: FileTime,
  was_gone: Bool = false,  // It's a sidecar that was in neither tree when its original was to move.
}

// It may have several files, such as a raw file and its sidecar, and several crops.
pub data Original { name: Text, files: List<OriginalFile>, previews: List<Preview> }
  where not files.is_empty() and not previews.is_empty(), "needs a file and a preview"

pub data Shoot { folder: Text, originals: List<Original> }

pub data Batch {
  sent_at: Moment,
  shoots: List<Shoot>,
  spared: Set<Text> = Set(),  // originals that can't be rejected, as the report names them
}

pub Batch is Json { is_saved = true }

pub fn Batch.encode(self) -> List<u8> { "{json.pretty(json.encode(self))}\n".into_bytes() }

// Gives other files to some originals, which are named as in the report.
pub fn Batch.replace_files(edit self, changes: Map<Text, List<OriginalFile>>) {
  for edit shoot in @shoots {
    for at, name in shoot.names() {
      if changes.get(name) is some(files) { shoot.originals[at].files = files }
    }
  }
}

// An original's name in the report, such as quay/4.
pub fn Shoot.name_of(self, original: Original) -> Text { names.join(@folder, original.name) }

pub fn Shoot.names(self) -> List<Text> { @originals.map(original => @name_of(original)) }

pub fn Shoot.previews(self) -> List<Preview> { @originals.flat_map(original => original.previews) }

pub fn Batch.previews(self) -> List<Preview> { @shoots.flat_map(shoot => shoot.previews()) }
