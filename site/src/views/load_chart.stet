// A crane's table as a staircase, with each job as a dot. The crane covers the dots under it.
import ../rules/cranes { Crane }
import ../rules/jobs { Job }
import ../rules/units { Metres }
import ./words

const left = 10
const floor = 200
const width = 440
const height = 180

// The reach and the weight at a chart's far edges. The cranes share one, so that they compare.
pub type Scale { reach: Metres, weight: Int }

pub fn Scale.fitting(fleet: [Crane], jobs: [Job]) -> Scale {
  reaches = fleet.map(crane => crane.lifting.longest_reach()) + jobs.map(job => job.reach)
  weights = fleet.map(crane => crane.lifting.rows[0].capacity) + jobs.map(job => job.heaviest())
  Scale { reach: reaches.max() else 1, weight: weights.max() else 1 }
}

fn Scale.x(self, reach: Metres) -> Int { left + reach.units * width / @reach.units }
fn Scale.y(self, weight: Int) -> Int { floor - weight * height / @weight }

pub view LoadChart(crane: Crane, jobs: [Job], scale: Scale) {
  steps = crane.lifting.rows.map(row => "V{scale.y(row.capacity)}H{scale.x(row.reach)}")

  <svg viewBox="0 0 460 222" role="img" aria-label="What {crane.name} lifts at each reach">
    <path class="capacity" d="M{left} {floor}{steps.join("")}V{floor}Z"/>
    <line x1={left} y1={floor} x2={left + width} y2={floor}/>
    <text x={left} y={scale.y(crane.lifting.rows[0].capacity) - 6}>
      {words.kilograms(crane.lifting.rows[0].capacity)}
    </text>
    <text x={left} y={floor + 16}>"Reach (m)"</text>
    for i, row in crane.lifting.rows key i {
      <text x={scale.x(row.reach)} y={floor + 16} text-anchor="middle">
        {words.metres(row.reach).replace(" m", "")}
      </text>
    }
    for job in jobs {
      <circle
        class.beyond={not crane.can_lift(job)}
        cx={scale.x(job.reach)}
        cy={scale.y(job.heaviest())}
        r="4"
        data-tip="{job.customer}: {words.heaviest_load(job)}"
      />
    }
  </svg>
}
