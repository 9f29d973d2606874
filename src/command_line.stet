// The commands and their options. The comments on `Command` and `WriteOptions` become `--help`.
import cli
import ./frame
import ./network { Quality }
import ./settings { Settings }

// Fits a map of a mesh network into one small frame.
pub type Command =
  | write(survey: cli.File, WriteOptions)  // choose links from a survey, and write their frame
  | read(frame: cli.File)                  // list a frame's links, as the old decoder reads them

pub data WriteOptions {
  limit: u64,                  // the most bytes that the frame may take
  out: cli.File,               // where to write the frame
  gateways: List<NodeNumber>,  // a node with an internet line
  poor_below: QualityNumber?,  // links below this quality go last
}

// A plain u16 would also take a sign, which a survey's numbers can't have.
pub data NodeNumber { value: u16 }

NodeNumber is Shown {
  fn text(self) -> Text { "{@value}" }
}

NodeNumber is FromText {
  misfit = "has to be a node's number, from 0 to 65535"
  fn read(text: Str) -> NodeNumber? { NodeNumber { value: try network.parse_node(text) } }
}

// Nor can a quality have a sign.
pub data QualityNumber { value: Quality }

QualityNumber is Shown {
  fn text(self) -> Text { "{@value}" }
}

QualityNumber is FromText {
  misfit = "has to be a quality, from 1 to 100"
  fn read(text: Str) -> QualityNumber? { QualityNumber { value: try network.parse_quality(text) } }
}

pub Command is cli.Cli

pub WriteOptions is cli.Cli {
  limit as "-l --limit BYTES",
  out as "-o --out FRAME",
  gateways as "-g --gateway NODE",
  poor_below as "-p --poor-below QUALITY"
}

pub fn WriteOptions.settings(self) -> Settings {
  Settings {
    // As with the old writer, room beyond the largest frame just goes unused.
    limit: u16(min(@limit, frame.max_bytes)),
    gateways: @gateways.map(node => node.value),
    poor_below: @poor_below?.value,
  }
}
