// The card that describes what's selected, and has the buttons that change it.
import shading { Vec2 }
import ../land/network { TrailId }
import ../land/towns
import ../rules/sled { CabinId, TeamId }
import ../rules/team { full_strength, team_sizes }
import ../world { Resize, World, most_teams_at_a_cabin }
import ./card { Card }
import ./keys
import ./reports
import ./selection { Selection }
import ./serum_runs { SerumRuns }
import ./session
import ./side

// The keys give each cabin and trail its own buttons, so a press on one can't go to the next.
pub view Inspector() {
  match side.showing {
    :card(:cabin(id), _) => <CabinCard key={id} id={id}/>
    :card(:trail(id, at), _) => <TrailCard key={id} id={id} at={at}/>
    :card(:sled(id), _) => <SledCard id={id}/>
    :serum_runs => <SerumRuns/>
    :nothing => {}
  }
}

data TeamRow {
  key id: TeamId,
  name: Text,
  status: Text,
  percent_strength: Int,
  is_leaving: Bool,
  is_held: Bool,
  can_hold: Bool,
  open_steps: List<Resize>,
  why_not_fewer: Text?,
}

fn team_rows(home: CabinId, world: World) -> List<TeamRow> {
  world.service.teams.filter(team => team.home == home).map(team => TeamRow {
    id: team.id,
    name: reports.team_name(team),
    status: reports.team_status(team, world),
    percent_strength: team.strength * 100 / full_strength(team.dogs),
    is_leaving: world.is_leaving(team.id),
    is_held: team.is_held,
    can_hold: world.can_hold(team),
    open_steps: Resize.all.filter(step => world.size_after(team, step) is not none),
    why_not_fewer: reports.why_not_fewer(team),
  })
}

data Link { key id: Text, words: Text, target: Selection }

// A cabin's trails, and the sleds that are in its yard or behind its teams.
fn links_from(cabin: CabinId, world: World) -> List<Link> {
  var links = List<Link>()
  for id, trail in world.network.trails {
    if not trail.touches(cabin) { continue }
    links.push(Link {
      id: "trail {id}",
      words: "Trail to {world.network.cabin(trail.other_end(cabin)).name}",
      target: :trail(id, at: trail.path.point_at(trail.path.length / 2)),
    })
  }

  sleds = world.service.waiting.filter(sled => sled.at == cabin)
    + world.service.teams.filter(team => team.home == cabin).filter_map(team => team.load)
  for sled in sleds {
    links.push(Link {
      id: "sled {sled.id}",
      words: reports.sled_title(sled, world),
      target: :sled(sled.id),
    })
  }

  links
}

view CabinCard(id: CabinId) {
  live links = links_from(id, session.valley.world)
  live rows = team_rows(id, session.valley.world)
  live sleds = session.valley.world.sleds_at(id)
  live is_closing = session.valley.world.network.cabin(id).is_closing
  live spare = session.valley.world.service.spare_dogs

  <Card title={session.valley.world.network.cabin(id).name}>
    <p>
      "{@sleds.with_noun("sled", "sleds")} waiting, and {@rows.size} of {most_teams_at_a_cabin} beds taken"
    </p>
    <p class="spare">
      "Add a team from the {@spare.with_noun("spare dog", "spare dogs")}. Larger teams pull faster and farther."
    </p>
    <div class="choices add">
      for dogs in team_sizes {
        <button
          disabled={not session.valley.world.can_form_team(id, dogs)}
          on.click={session.form_team(id, dogs)}
        >
          "Add {dogs} dogs"
        </button>
      }
    </div>
    <ul class="teams">
      for row in @rows { <TeamItem row={row}/> }
    </ul>
    if towns.town_at(id) is none {
      <div class="choices">
        <button class="ghost" on.click={session.set_cabin_closing(id, not @is_closing)}>
          if @is_closing { "Keep this cabin open" } else { "Close this cabin" }
        </button>
      </div>
    }
    if side.has_buttons_for_keys {
      <div class="choices">
        <button class="ghost" on.click={keys.begin_trail(id)}>"Draw a trail with the keys"</button>
      </div>
      <ul class="links">
        for link in @links {
          <li>
            <button class="link" on.click={side.open_card(link.target)}>{link.words}</button>
          </li>
        }
      </ul>
    }
  </Card>
}

view SledCard(id: Int) {
  world = session.valley.world
  sled = world.service.sled(id) else return

  <Card title={reports.sled_title(sled, world)}>
    <p>{reports.sled_status(sled, world)}</p>
    if reports.why_not_taken(sled, world) is some(reason) { <p>{reason}</p> }
    <p>{reports.journey(sled, world)}</p>
  </Card>
}

fn build_cabin(at: Vec2) {
  if session.build_cabin(at) is some(id) { side.show_card(:cabin(id)) }
}

view TrailCard(id: TrailId, at: Vec2) {
  network = session.valley.world.network
  trail = network.trail(id)

  <Card title="{network.cabin(trail.from).name} to {network.cabin(trail.to).name}">
    <p>{reports.trail_summary(trail.miles)}</p>
    if trail.is_closing {
      <p>"It's closed, and will go once the last team is home."</p>
    } else {
      <div class="choices">
        <button on.click={build_cabin(at)}>"Build a cabin here"</button>
        <button class="ghost" on.click={session.close_trail(id)}>"Close this trail"</button>
      </div>
    }
  </Card>
}

view TeamItem(row: TeamRow) {
  verb = if row.is_held { "Release" } else { "Hold" }

  <li class.leaving={row.is_leaving} class.held={row.is_held}>
    <b>{row.name}</b>
    <meter aria-label="Strength" min="0" max="100" value="{row.percent_strength}"></meter>
    <button
      class="small hold"
      aria-label="{verb} {row.name}"
      disabled={not row.can_hold}
      data-tip="A held team is kept fresh for serum"
      on.click={session.set_held(row.id, not row.is_held)}
    >
      {verb}
    </button>
    <button
      class="ghost small stand-down"
      aria-label="Stand down {row.name}"
      aria-pressed={row.is_leaving}
      data-tip="Stand down once it's home and rested"
      on.click={session.set_leaving(row.id, not row.is_leaving)}
    >
      "Stand down"
    </button>
    <small>{row.status}</small>
    <SizeButtons row={row}/>
  </li>
}

// If the button that was pressed is then disabled, the focus goes to the pair that it's one of.
fn resize_team(id: TeamId, step: Resize) {
  session.resize_team(id, step)
  team = session.valley.world.service.teams.first_where(team => team.id == id) else return
  if session.valley.world.size_after(team, step) is none { Window.focus("size-{id}") }
}

view SizeButtons(row: TeamRow) {
  <div id="size-{row.id}" class="size" role="group" aria-label="Size of {row.name}" tabindex="-1">
    for step in Resize.all {
      <button
        class="small {step.name}"
        aria-label="2 {step.name} dogs for {row.name}"
        disabled={not row.open_steps.has(step)}
        on.click={resize_team(row.id, step)}
      >
        "2 {step.name} dogs"
      </button>
    }
    if row.why_not_fewer is some(reason) { <span>{reason}</span> }
  </div>
}
