// Says whether a garden's star is won, lost or still to win.
import icons { Icon }
import ./ledger { Star }

pub view StarNote(star: Star, ...p) {
  <p class="star {star.name}" ...>
    <Icon name={if star == :lost { icons.star_off } else { icons.star }}/>{words(star)}
  </p>
}

table words(star: Star) -> Str {
  :to_win => "Star to win. Hint will cost it."
  :lost   => "Star lost"
  :won    => "Star won"
}
