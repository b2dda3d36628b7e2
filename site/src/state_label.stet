// How a garden's state is told, in words and by a sign.
import icons { Icon }
import ./setter { Level }
import ./states { State }

pub fn state_words(state: State, level: Level) -> Text {
  match state {
    :starred => "Starred"
    :solved => "Solved"
    :begun(days) => "Begun, {days} of {level.days()}"
    :new => "New"
  }
}

pub view StateIcon(state: State) {
  match state {
    :starred => <span class="gold"><Icon name={icons.star}/></span>
    :solved => <Icon name={icons.check}/>
    else => {}
  }
}
