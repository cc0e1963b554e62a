// All that the sightings are read against, which stays the same from one stage to the next.
import ./coverage { Coverage }
import ./movements { Movements }
import ./stops { Stops }
import ./trips { Allowance, Trip }

pub data Setting {
  scheduled: [Trip],
  coverage: [Coverage],
  stops: read Stops,
  movements: read Movements,
  allowance: Allowance,
}
