// The parts that the first screen's lists are made of.
import ./setter { Level }

pub view Card(children: view(), ...a) {<a ...>children()</a>}

// A button can't be inside a link, so this card is drawn round the two.
pub view CardWithButton(children: view()) {
  <div class="with-button">children()</div>
}

pub view Token(children: view(), ...span) {<span class="token" ...>children()</span>}

pub view DaysToken(level: Level) {
  <Token class="days">"{level.days()}" <small>"days"</small></Token>
}
