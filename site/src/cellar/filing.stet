// A stroke of the file, whether it's made on a cam, on the strip below it or on the chart.
import ../notice
import ../play
import ../rules/cams { Place }

pub fn file(bay: Size, place: Place) {
  if play.game.machine.allows(:file(bay, place)) {
    play.tinker(:file(bay, place))
  } else {
    notice.show()
  }
}
