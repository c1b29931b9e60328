// The panel that sends serum, and the clock of a run that's under way.
import fields
import icons { Icon }
import extra/data_table
import ../office/serum { Run, Verdict }
import ../world { World }
import ./card { Card }
import ./reports
import ./session
import ./side

// The limits are in words, since each has its unit.
data RunRow { run: Run, town: Text, on_time: Text, gold: Text, best: Int? }

RunRow is fields.Fields

fn run_rows(world: World) -> List<RunRow> {
  Run.all.map(run => RunRow {
    run,
    town: run.town.title,
    on_time: "{run.on_time} s",
    gold: "{run.gold} s",
    best: world.best_times.get(run),
  })
}

// The button that was pressed is then disabled, and can't keep the focus.
fn release_all() {
  session.release_all()
  Window.focus("card")
}

pub view SerumRuns() {
  live holds = session.valley.world.service.teams.count(team => team.is_held)
  live rows = run_rows(session.valley.world)
  live columns = [
    data_table.column("town", "To", sortable: false),
    data_table.column("on_time", "On time", sortable: false, numeric: true),
    data_table.column("gold", "Gold", sortable: false, numeric: true),
    data_table.column("best", "Best", sortable: false, numeric: true),
    data_table.actions_column("Send", width: 64),
  ]
  live runs = data_table.table(@rows, row => row.run.name, @columns)

  <Card title="Serum runs">
    <p>"Serum sets out from Port Ansel. Hold a fresh team for it at each cabin on the way."</p>
    <div class="holds">
      <p>"{@holds.with_noun("team", "teams")} on hold"</p>
      <button class="small" disabled={@holds == 0} on.click={release_all()}>"Release all"</button>
    </div>
    <data_table.Table table={@runs} label="Serum runs" cards={false} class="runs">
      view body() {
        for index, row in @runs.page key row.id {
          <data_table.TableRow table={@runs} index={index} row={row} cell={RunCell}/>
          <tr class="way"><td colspan="5"><Way run={row.record.run}/></td></tr>
        }
      }
    </data_table.Table>
  </Card>
}

view RunCell(row: RunRow, field: Text) {
  match field {
    "town" => <b style.color={row.run.town.css_color}>{row.town}</b>
    "on_time" => "{row.on_time}"
    "gold" => "{row.gold}"
    "best" => <BestTime run={row.run} best={row.best}/>
    else => <button
      class="small"
      aria-label="Send to {row.town}"
      on.click={session.send_serum(row.run)}
    >
      "Send"
    </button>
  }
}

view BestTime(run: Run, best: Int?) {
  match best {
    none => "none"
    some(seconds) => {
      verdict = run.verdict(seconds)
      "{seconds} s "
      <span class="verdict {verdict.name}"><Icon name={icon_for(verdict)}/>{verdict.words}</span>
    }
  }
}

table icon_for(verdict: Verdict) -> icons.Drawing {
  :gold    => icons.medal
  :on_time => icons.check
  :late    => icons.hourglass
}

// Each cabin's name opens its card, where a team can be held.
view Way(run: Run) {
  live unready = session.valley.world.cabins_unready_for(run)

  match @unready {
    none => "No route from Port Ansel."
    some([]) => <span class="ready">"A held team is ready at every cabin."</span>
    some(cabins) => {
      "No held team ready at "
      for k, id in cabins key id {
        if k > 0 {
          if k < cabins.size - 1 { ", " } else { " and " }
        }
        <button class="link" on.click={side.open_card(:cabin(id))}>
          {session.valley.world.network.cabin(id).name}
        </button>
      }
      "."
    }
  }
}

pub view SerumClock() {
  service = session.valley.world.service
  sled = service.serum() else return

  <p class="serum-clock">
    <span role="timer">
      "{reports.sled_title(sled, session.valley.world)}: "
      <b>"{serum.seconds_out(sled, service.now)} s"</b>
    </span>
    <button aria-label="Follow the serum" on.click={side.open_card(:sled(sled.id))}>
      "Follow"
    </button>
  </p>
}
