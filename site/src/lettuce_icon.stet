// A lettuce's picture, among words or on a button.
import ./garden { Lettuce }

pub view LettuceIcon(lettuce: Lettuce) {
  <img class="lettuce" src="/lettuces/{lettuce.name}.svg" alt="" draggable="false"/>
}
