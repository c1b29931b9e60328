// The service's books, along the bottom of the window.
import ../land/towns { Town }
import ../rules/service
import ../world { World }
import ./session

data Share { key label: Text, count: Int }

fn dog_shares(world: World) -> List<Share> {
  running = world.service.teams.filter(team => team.is_running()).sum(team => team.dogs)
  [
    Share { label: "running", count: running },
    Share { label: "resting", count: world.service.dogs_in_teams() - running },
    Share { label: "spare", count: world.service.spare_dogs },
  ]
}

fn bag_shares(world: World) -> List<Share> {
  [
    Share { label: "on the trail", count: world.service.bags_on_trail() },
    Share { label: "waiting", count: world.service.bags_waiting() },
    Share { label: "delivered", count: world.service.delivered },
  ]
}

pub view Ledger() {
  live dogs = service.dogs_owned(session.valley.world.service.delivered)
  live bags = session.valley.world.service.posted
  live percent_moving = (session.valley.world.share_moving * 100).to_fixed(0)
  live swaps = session.valley.world.service.swaps
  live served = Town.all.count(town => session.valley.world.is_served(town))

  <Balance id="dogs" title="dogs" total={@dogs} shares={dog_shares(session.valley.world)}/>
  <Balance id="bags" title="mailbags" total={@bags} shares={bag_shares(session.valley.world)}/>
  <p class="figure"><b>"{@percent_moving}%"</b>" of mail moving"</p>
  <p class="figure swaps"><b>"{@swaps}"</b>" trail swaps"</p>
  <p class="figure"><b>"{@served} of {Town.all.size}"</b>" towns served"</p>
}

// A total, and a bar of the parts that add up to it.
view Balance(title: Str, total: Int, shares: List<Share>, ...div) {
  <div class="balance" ...>
    <p><b>{total.with_commas()}</b>" {title}"</p>
    <div class="bar" aria-hidden="true">
      for share in shares { <i style.flex-grow="{share.count}"></i> }
    </div>
    <ul>
      for share in shares { <li>"{share.count.with_commas()} {share.label}"</li> }
    </ul>
  </div>
}
