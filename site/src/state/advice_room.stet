// The advice keeps its height while a chart or the slider is dragged, since a longer or a shorter
// one would move what she's dragging.
import ./planning

// The advice as it was when the drag began.
pub var held_for: Text? = none

pub fn hold() { @held_for = planning.advised }
pub fn let_go() { @held_for = none }
