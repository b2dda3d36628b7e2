// Today's garden and the run, on the first screen.
import ./calendar { today }
import ./card { Card, DaysToken }
import ./daily { garden_on }
import ./progress
import ./state_label { StateIcon, state_words }

pub view Today() {
  var date = today()
  live garden = garden_on(@date)
  live state = progress.state_of(@garden.level, @garden.number)

  // It looks on each minute, since one long sleep would miss midnight if the device slept too, or
  // changed its zone.
  task follow_calendar {
    loop {
      await sleep(1m - Duration.from_ms(Clock.now().ms().floor_mod(1m.ms())))
      @date = today()
    }
  }

  <h2>"Today’s garden"</h2>
  <div class="today">
    <Card id="todays-garden" href={@garden.id().address()}>
      <DaysToken level={@garden.level}/>
      <span class="state">
        <b>{@garden.id().title()}</b>
        <small><StateIcon state={@state}/>{state_words(@state, @garden.level)}</small>
      </span>
    </Card>
    <p class="run">
      <b>"Run: {progress.run_on(@date).with_noun("day", "days")}"</b>
      <small>"Solve each on its own day."</small>
    </p>
  </div>
}
