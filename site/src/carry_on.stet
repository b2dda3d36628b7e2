// The first screen's list of begun gardens, each of which can be forgotten.
import widgets/dialog
import widgets/toasts
import ./card { Card, CardWithButton }
import ./catalog { PuzzleId }
import ./progress

pub view CarryOn() {
  live begun = progress.carry_on()

  action ask_to_forget(id: PuzzleId) {
    skip if running

    is_sure = await dialog.confirm(
      "Forget {id.title()}?",
      detail: if progress.star_of(id) == :lost {
        "Its diary will be wiped, and its star stays lost."
      } else {
        "Its diary will be wiped."
      },
      accept: "Forget",
      is_destructive: true,
    )

    // Another tab may have moved the garden meanwhile, or taken it off the list.
    position = @begun.find_where(garden => garden.id() == id) else 0
    if is_sure and not progress.forget(id) {
      toasts.show("{id.title()} has been solved in another tab, so it was kept.")
    }

    if not @begun.any(garden => garden.id() == id) { focus_near(position) }
  }

  fn focus_near(position: Size) {
    nearest = @begun.get(min(position, @begun.size - 1)) else return Window.focus("todays-garden")
    Window.focus("forget-{nearest.id().slug()}")
  }

  if not @begun.is_empty() {
    <h2>"Carry on"</h2>
    <nav class="carry-on" aria-label="Carry on">
      for garden in @begun key garden.id().slug() {
        id = garden.id()
        <CardWithButton>
          <Card href={id.address()}>
            <span class="state">
              <b>{id.title()}</b>
              <small>"{garden.settled_days} of {garden.level.days()}"</small>
            </span>
          </Card>
          <button
            id="forget-{id.slug()}"
            class="small"
            aria-label="Forget {id.title()}"
            on.click={ask_to_forget(id)}
          >
            "Forget"
          </button>
        </CardWithButton>
      }
    </nav>
  }
}
