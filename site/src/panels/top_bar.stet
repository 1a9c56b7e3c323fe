// The clock, its controls, and the day's figures so far.
import icons { Icon }
import widgets/menus { Menu, MenuItem }
import ../clock { Speed }
import ../commands
import ../desk
import ../words

pub view TopBar() {
  <header class="top-bar dark">
    <hgroup>
      <h1><Icon name={icons.truck}/>"Van Dispatch"</h1>
      <p>"Ottermouth, day {desk.day_number}"</p>
    </hgroup>
    <ClockControls/>
    <Figures/>
    <div class="row tools">
      <DayMenu/>
      <button
        class="ghost"
        disabled={not desk.can_undo}
        data-tip="Go back to before your last decision"
        on.click={commands.run(:undo)}
      >
        <Icon name={icons.undo_2}/>"Undo"
      </button>
      <button
        class="ghost icon wide-only"
        aria-label="Keys"
        data-tip="Keys"
        on.click={commands.run(:help)}
      >
        <Icon name={icons.keyboard}/>
      </button>
    </div>
  </header>
}

view DayMenu() {
  <Menu class="ghost">
    view label() { "Day"<Icon name={icons.chevron_down}/> }
    <MenuItem disabled={desk.day.is_over()} on.click={commands.run(:skip_ahead)}>
      <span class="wrapped">
        "Skip ahead, accepting suggestions until one would make an on-time stop late"
      </span>
    </MenuItem>
    <MenuItem on.click={commands.run(:start_day(desk.day_number))}>"Start this day again"</MenuItem>
    <MenuItem on.click={commands.run(:start_day(desk.next_day_number))}>
      "Go on to the next day"
    </MenuItem>
  </Menu>
}

view ClockControls() {
  <div class="clock">
    <span role="timer" aria-label="Time of day">{words.time(desk.day.now)}</span>
    <button class="play" disabled={desk.day.is_over()} on.click={clock.play_or_pause()}>
      if clock.is_playing {
        <Icon name={icons.pause}/>"Pause"
      } else {
        <Icon name={icons.play}/>"Play"
      }
    </button>
    <div class="segmented" role="group" aria-label="Speed">
      for speed in Speed.all {
        <button aria-pressed={speed == clock.speed} on.click={clock.set_speed(speed)}>
          {speed.label}
        </button>
      }
    </div>
  </div>
}

view Figures() {
  live at_risk = desk.running_late.size + desk.stranded.size

  <dl class="figures">
    <div><dt>"Miles"</dt><dd>{words.miles(desk.totals.distance)}</dd></div>
    <div><dt>"Kept"</dt><dd>{desk.totals.kept}</dd></div>
    <div class.at-risk={@at_risk > 0}><dt>"At risk"</dt><dd>{@at_risk}</dd></div>
    <div class.missed={desk.totals.missed > 0}><dt>"Missed"</dt><dd>{desk.totals.missed}</dd></div>
  </dl>
}
