// Which originals a person means to restore or release.
import ./batch { Batch }

pub data Choice { pictures: List<Text>, shoots: List<Text> }

pub fn Choice.is_empty(self) -> Bool { @pictures.is_empty() and @shoots.is_empty() }

// Returns the chosen originals' names in the report.
pub fn Choice.names_in(self, sent: Batch) -> Set<Text> {
  in_shoots =
    sent.shoots.filter(shoot => @shoots.has(shoot.folder)).flat_map(shoot => shoot.names())
  Set.of(@pictures + in_shoots)
}
