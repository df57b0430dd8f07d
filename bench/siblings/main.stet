// Times keystrokes with an ask after each among 100,000 siblings, and checks what the asks give and
// how many values they compute. Each case has its own file, and has to take under ten seconds.

import ./boxes
import ./far_top
import ./list_item
import ./list_title
import ./new_list
import ./paragraphs
import ./running_total

fn main() {
  paragraphs.type_in_the_last()
  for order in 0..24 { boxes.type_in_the_last(order) }
  running_total.change_a_row()
  list_title.type_in_it()
  list_item.type_in_it()
  far_top.type_far_above()
  new_list.type_in_it()
}
