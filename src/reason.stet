// Why a plan isn't tried.
import ./gas { Rate }
import ./pig { Obstacle }

pub type Reason =
  | blocked(Obstacle)                // at the plan's own rate
  | state_gives_out(Rate, Obstacle)  // at a rate that the line was running at
