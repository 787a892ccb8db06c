// The plan on a map of Cyprus. Each group's towns are tied to a pin that has its card's number.
import ../rules/jobs { Job }
import ../rules/towns { Town, metres_east, metres_north }
import ../state
import ./advice_words
import ./card_numbers
import ./coast { coast_points }
import ./words

// The map's top left corner, in thousandths of a degree, and its scale.
const west_edge = 32_130
const north_edge = 35_830
const metres_per_unit = 360

data Point { x: Int, y: Int }

fn project(longitude: Int, latitude: Int) -> Point {
  Point {
    x: (longitude - west_edge) * metres_east / metres_per_unit,
    y: (north_edge - latitude) * metres_north / metres_per_unit,
  }
}

fn place(town: Town) -> Point { project(town.longitude, town.latitude) }

const outline = coast_points
  .map(((longitude, latitude)) => project(longitude, latitude))
  .map(point => "{point.x},{point.y}")
  .join(" ")

// The towns that are named for bearings, with where each name goes from its town.
table Landmark | town: Town | right: Int | down: Int {
  nicosia      | :nicosia   | 38         | 0
  limassol     | :limassol  | 42         | 24
  larnaca      | :larnaca   | 38         | 24
  paphos       | :paphos    | -26        | 24
  famagusta    | :famagusta | 50         | 0
  kyrenia      | :kyrenia   | 0          | -14
}

pub view IslandMap() {
  plan = state.plan

  <figure class="island">
    <svg viewBox="0 0 650 430" role="group" aria-label="Map of the jobs">
      <polygon class="shallows" points={outline}/>
      <polygon class="land" points={outline}/>
      <path
        class="hills"
        d="M160 274l12-16 12 16m-4-5 14-24 17 29m-5-8 11-14 14 22m8 2 10-13 10 13"
      />
      for landmark in Landmark.all {
        at = place(landmark.town)
        <circle class="landmark" cx={at.x} cy={at.y} r="2"/>
        <text class="landmark" x={at.x + landmark.right} y={at.y + landmark.down}>
          {landmark.town.label}
        </text>
      }
      for job in state.current.unbooked if not job.is_ready() {
        <g class="surveyed"><Site job={job}/></g>
      }
      for card in state.job_cards if card.stage == :booked key card.job.id {
        <g class="tone-booked"><Site job={card.job}/></g>
      }
      for i, proposal in plan.proposals key i {
        <Cluster
          number={card_numbers.of_proposal(i)}
          jobs={proposal.group.jobs}
          tone={advice_words.tone(proposal)}
        />
      }
      for i, join in plan.joins key i {
        <Cluster
          number={card_numbers.of_join(i, plan)}
          jobs={join.after.group.jobs}
          tone="tone-booked"
        />
      }
    </svg>
    <figcaption>
      <span class="tone-urgent">"No hot water"</span>
      <span class="tone-go">{advice_words.when_to_book}</span>
      <span class="tone-wait">"Worth waiting"</span>
      <span class="tone-booked">"Crane coming"</span>
      <span class="surveyed">"Surveyed"</span>
    </figcaption>
  </figure>
}

view Site(job: Job) {
  at = place(job.town)

  <circle class="site" cx={at.x} cy={at.y} r="5" data-tip="{job.customer}, {job.town.label}"/>
}

// The pin hangs above its towns, as a hook does above its slings.
view Cluster(number: Int, jobs: [Job], tone: Literal) {
  sites = jobs.map(job => place(job.town))
  pin = Point {
    x: sites.sum(site => site.x) / sites.size,
    y: sites.sum(site => site.y) / sites.size - 42,
  }

  <g class="cluster {tone}">
    for i, site in sites key i { <circle class="halo" cx={site.x} cy={site.y} r="17"/> }
    for i, site in sites key i {
      <line x1={pin.x} y1={pin.y} x2={site.x} y2={site.y}/>
    }
    for job in jobs { <Site job={job}/> }
    <g
      class="pin"
      role="link"
      tabindex="0"
      aria-label="Go to {words.places(jobs)}"
      on.click={show_card(number)}
      on.keydown.enter={show_card(number)}
    >
      <circle cx={pin.x} cy={pin.y} r="15"/>
      <text x={pin.x} y={pin.y + 6}>"{number}"</text>
    </g>
  </g>
}

fn show_card(number: Int) {
  Window.focus("group-{number}")
  Window.scroll_to("group-{number}")
}
