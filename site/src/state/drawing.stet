// A line that's being drawn on the forecast. The page follows it, but it's only saved once it ends.
import ../stroke { Point, Stroke }
import ../weather { Measure }
import ./advice_room
import ./saving

pub var stroke: Stroke? = none
var drawing_pointer = 0

// Other pointers are ignored until the line ends, since they may be on another chart's scale.
pub fn is_by(pointer: Int) -> Bool { @stroke is not none and @drawing_pointer == pointer }

pub fn begin(pointer: Int, measure: Measure, point: Point) {
  if @stroke is not none and not is_by(pointer) { return }
  advice_room.hold()
  @drawing_pointer = pointer
  @stroke = Stroke(measure, point)
}

pub fn extend_to(point: Point) {
  if edit @stroke is some(drawn) { drawn.extend_to(point) }
}

pub fn end() {
  advice_room.let_go()
  if replace(edit @stroke, none) is some(drawn) {
    saving.change(it => it.forecast = drawn.over(it.forecast))
  }
}

pub fn cancel() {
  advice_room.let_go()
  @stroke = none
}
