// The first screen, where a visitor leads the snail by hand and sees the quarters nest.
import ./carry_on { CarryOn }
import ./garden { Lettuce, max_days, resting_place }
import ./lettuce_icon { LettuceIcon }
import ./paint/trail { Trail }
import ./shelf { Shelf }
import ./stage { Stage }
import ./today { Today }

// The list reads back this many days, which are the quarters that are large enough to see.
const ranks: List<Text> = ["Largest quarter", "The one inside it", "The one inside that"]

pub view Home() {
  var trail: List<Lettuce> = [:butterhead, :romaine, :iceberg]
  live place = resting_place(@trail, @trail.size).describe()

  <title>"Halfway to the Lettuce"</title>
  <main class="screen home">
    <header>
      <h1>"Halfway to the Lettuce"</h1>
      <p class="lead">
        "Every day a snail crawls exactly halfway toward one of four lettuces. From a few sightings, can you tell which one tempted it each day?"
      </p>
    </header>
    <section class="scene" aria-label="Lead the snail">
      <Stage
        scene={:trail(Trail { lettuces: @trail })}
        description="The garden, with the snail at {@place}"
        quarter_label="Tempt the snail with"
        on.quarter={if @trail.size < max_days { @trail.push(value) }}
      />
      <div class="under-stage">
        <p role="status">
          if @trail.is_empty() { <b>"At the flowerpot"</b> } else { <b>"Day {@trail.size}"</b> }
          " {@place}"
        </p>
        <button class="small" disabled={@trail.is_empty()} on.click={@trail.clear()}>
          "Back to the pot"
        </button>
      </div>
    </section>
    <section class="side">
      <Reading trail={@trail}/>
      <Today/>
      <CarryOn/>
      <Shelf/>
    </section>
  </main>
}

view Reading(trail: List<Lettuce>) {
  <div class="reading">
    <p>
      if trail.size < max_days {
        <b>"Try it: "</b>
        "click a corner of the garden to tempt the snail, and read its days back from the quarters."
      } else {
        <b>"That’s a fortnight. "</b> "Send the snail back to the pot to lead it again."
      }
    </p>
    <ol>
      for i, rank in ranks key i {
        <li>
          <small>{rank}</small>
          if trail.get(trail.size - 1 - i) is some(lettuce) {
            <span><LettuceIcon lettuce={lettuce}/>"Day {trail.size - i}: {lettuce.title}"</span>
          } else {
            <span class="muted">"Not yet"</span>
          }
        </li>
      }
    </ol>
  </div>
}
