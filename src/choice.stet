// Which originals a person means to restore or release.
import ./batch { Batch }

pub data Choice { originals: List<Text>, shoots: List<Text> }

pub fn Choice.is_empty(self) -> Bool { @originals.is_empty() and @shoots.is_empty() }

// Returns the chosen originals' names in the report.
pub fn Choice.names_in(self, sent: Batch) -> Set<Text> {
  claim every name: Text { result.has(name) == @includes(name, sent) }

  in_shoots =
    sent.shoots.filter(shoot => @shoots.has(shoot.folder)).flat_map(shoot => shoot.names())
  Set.of(@originals + in_shoots)
}

pub spec fn Choice.includes(self, name: Text, sent: Batch) -> Bool {
  @originals.has(name) or any shoot in sent.shoots {
    @shoots.has(shoot.folder)
      and any original in shoot.originals { shoot.name_of(original) == name }
  }
}
