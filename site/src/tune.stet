// What a descent sounds like. Each weight has a note, so a sorted tray plays a rising scale.
import ./descent { Descent }

const scale_hertz = [220.0, 261.63, 293.66, 329.63, 392.0, 440.0, 523.25, 587.33, 659.25]

// The notes for a row are those of the marbles that it sends right. After the last row, they're
// those of the tray, from left to right.
pub fn notes(descent: Descent, row: Int) -> List<F64> {
  if row >= descent.board.length() { return descent.landing().map(weight => scale_hertz[weight]) }
  var found = List<F64>()
  for start, weight in descent.trial.marbles {
    leg = descent.route(start)[row]
    if leg.to > leg.from { found.push(scale_hertz[weight]) }
  }

  found
}
