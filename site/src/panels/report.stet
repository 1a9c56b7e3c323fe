// The end of the day: miles driven and promises missed.
import fields { Fields }
import icons { Icon }
import extra/data_table { column }
import widgets/dialog { Dialog }
import ../commands
import ../desk
import ../rules/orders { Parcel }
import ../rules/shift
import ../rules/tally { Tally }
import ../rules/vans { Van }
import ../words
import ./parts { VanBadge }

data VanRow is Fields { van: Van, distance: Int, kept: Int, missed: Int }

// A list of more than this many scrolls.
const misses_in_view = 6

pub view Report(on.close) {
  live par = shift.par(desk.day_number)

  <Dialog class="report" aria-label="The day's report" on.close={on.close()}>
    <h2 tabindex="-1" autofocus>"Day {desk.day_number} ended at {words.time(desk.day.now)}"</h2>
    <dl class="totals">
      <div><dt>"Miles driven"</dt><dd>{words.miles(desk.totals.distance)}</dd></div>
      <div><dt>"Promises kept"</dt><dd class="safe">{desk.totals.kept}</dd></div>
      <div>
        <dt>"Promises missed"</dt><dd class.late={desk.totals.missed > 0}>{desk.totals.missed}</dd>
      </div>
    </dl>
    <p class="par">
      <b>{judgment(desk.totals, @par)}</b>
      " Accepting every suggestion at once, with no closures or breakdowns, "
      "misses {@par.missed} and drives {words.miles(@par.distance)} miles."
    </p>
    <div class="halves">
      <VanTable/>
      <Misses/>
    </div>
    <footer>
      <button class="ghost" on.click={on.close()}>"Back to the plan"</button>
      <button on.click={commands.run(:start_day(desk.day_number))}>"Try this day again"</button>
      <button class="primary" on.click={commands.run(:start_day(desk.next_day_number))}>
        "Start day {desk.next_day_number}"
      </button>
    </footer>
  </Dialog>
}

fn judgment(hers: Tally, par: Tally) -> Str {
  score = (hers.missed, hers.distance)
  to_beat = (par.missed, par.distance)
  if score < to_beat {
    "You beat par."
  } else if score == to_beat {
    "You matched par."
  } else {
    "Par is still to beat."
  }
}

fn van_row(van: Van) -> VanRow {
  its_own = Tally.of_van(desk.day, van)
  VanRow { van, distance: its_own.distance, kept: its_own.kept, missed: its_own.missed }
}

view VanTable() {
  live columns = [
    column("van", "Van"), column("distance", "Miles"), column("kept", "On time"),
    column("missed", "Late"),
  ]
  live table = data_table.table(Van.all.map(van_row), row => row.van.name, @columns)

  <data_table.Table table={@table} label="Each van's day" cards={false}>
    view cell(row, field) {
      match field {
        "van" => <span class="van-stop"><VanBadge van={row.van}/>{row.van.driver}</span>
        "distance" => "{words.miles(row.distance)}"
        else => "{@table.cell_text(row, field)}"
      }
    }
  </data_table.Table>
}

view Misses() {
  live missed: List<Parcel> =
    desk.day.fleet.parcels.filter(it => tally.outcome(it, desk.day.now) == :missed)
  live is_long = @missed.size > misses_in_view

  <div>
    <ul class="misses" class.long={@is_long} aria-label="Missed promises" tabindex="0">
      if @missed.is_empty() {
        <li class="safe">"Every parcel arrived within its window."</li>
      }
      for parcel in @missed key parcel.order.id {
        <li>
          <b class="late">{words.number(parcel.order)}</b>" {words.address(parcel.order)}"
          <small>
            if parcel.place is not :delivered(_, _) { "Never delivered. " }
            {words.whereabouts(parcel)}
          </small>
        </li>
      }
    </ul>
    if @is_long {
      <p class="more">
        <Icon name={icons.chevrons_down}/>"Scroll the list to see all {@missed.size}"
      </p>
    }
  </div>
}
