// Where a step ends. A depth is the number of calls in progress on the thread.
import ./call_stack { Arrival }

pub type Step = into | over | out

// `start_depth` is the depth at which the step began. Coming back to that depth from a call doesn't
// end a step over, since the rest of the statement still has to run.
pub fn Step.ends_at(self, start_depth: Int, depth: Int, arrival: Arrival) -> Bool {
  match self {
    :into => true
    :over => depth < start_depth or (depth == start_depth and arrival is :statement)
    :out => depth < start_depth
  }
}
