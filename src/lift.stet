// A lift takes the tool out of its cut, so that a section can end there.
import ./number { Number, Positive }

// What the user allows.
pub data Lifting {
  feed: Positive,
  no_lift: List<u32> = [],  // the tools that can't come straight up
}

// Until the job loads a tool, the one in the spindle could be any of those listed.
pub fn Lifting.forbids(self, tool: u32?) -> Bool {
  if tool is some(number) { @no_lift.has(number) } else { not @no_lift.is_empty() }
}

// Tool numbers with commas between them.
pub data ToolList { tools: List<u32> }

pub ToolList is Shown {
  fn text(self) -> Text { @tools.map(tool => "{tool}").join(",") }
}

pub ToolList is FromText {
  misfit = "must be tool numbers with commas between them, such as 5,12"

  fn read(text: Str) -> ToolList? {
    var tools = List<u32>()
    for digits in text.split(',') { tools.push(try u32.of(try digits.parse_digits(10))) }
    ToolList { tools }
  }
}

// The tool goes straight up to `height`, and the next section brings it back down at `feed`.
pub data Lift { height: Number, feed: Positive }
