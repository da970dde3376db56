// Follows the transcript through the player's chart, to find where on it the robot could be. It
// never sees the robot, so it gives nothing away.
import ./chart { Chart }
import ./transcript { Exchange, Transcript }

// What the chart makes of one line: the moods that the robot could be in, and whether the chart
// predicted some other face.
pub data Reading { moods: List<Text>, is_surprise: Bool = false }

// Returns a reading for each line, from line 0 on.
pub fn follow(chart: Chart, transcript: Transcript) -> List<Reading> {
  var readings: List<Reading> = [Reading { moods: chart.wearing(transcript.first_face) }]
  for line, said in transcript.exchanges { readings.push(read_next(chart, readings[line], said)) }
  readings
}

// After a blank arrow or a surprise, the face is all there is to go by.
pub fn read_next(chart: Chart, previous: Reading, said: Exchange) -> Reading {
  wearers = chart.wearing(said.face)
  if previous.moods.is_empty() { return Reading { moods: wearers } }

  var targets = Set<Text>()
  for name in previous.moods {
    targets.add(chart.next(name, said.remark) else return Reading { moods: wearers })
  }

  moods = wearers.filter(name => targets.has(name))
  if moods.is_empty() { Reading { moods: wearers, is_surprise: true } } else { Reading { moods } }
}
