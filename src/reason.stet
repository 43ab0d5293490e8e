// Why a plan isn't tried.
import ./gas { Rate }
import ./pig { Obstacle }

pub type Reason =
  | not_cleared(Moment)              // when the last pig will be
  | blocked(Obstacle)                // at the plan's own rate
  | state_gives_out(Rate, Obstacle)  // at a rate that the line was running at
