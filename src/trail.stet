// Follows the transcript through the player's chart, to find where on it the robot could be. It
// never sees the robot, so it gives nothing away.
import ./chart { Chart }
import ./remark { Remark }
import ./transcript { Exchange, Transcript }

// What the chart makes of one line: the moods that the robot could be in, and whether the chart
// predicted some other face.
pub data Reading { moods: List<Text>, is_surprise: Bool = false }

// The chart can't say where this remark leads from the previous line.
spec fn is_lost(chart: Chart, previous: Reading, remark: Remark) -> Bool {
  previous.moods.is_empty() or any from in previous.moods { chart.step(from, remark) is none }
}

// The chart leads to this mood from the previous line, and it wears the face that was seen.
spec fn fits(chart: Chart, previous: Reading, said: Exchange, name: Text) -> Bool {
  chart.wears(name, said.face)
    and any from in previous.moods { chart.step(from, said.remark) == name }
}

// The moods that fit are possible, and no others. After a blank arrow or a surprise, those are all
// the moods that wear the face.
spec fn is_next(chart: Chart, previous: Reading, said: Exchange, reading: Reading) -> Bool {
  lost = is_lost(chart, previous, said.remark)
  some_fit = any name, _ in chart.moods { fits(chart, previous, said, name) }
  reading.is_surprise == (not lost and not some_fit) and every name: Text {
    reading.moods.has(name)
      == if lost or not some_fit {
        chart.wears(name, said.face)
      } else {
        fits(chart, previous, said, name)
      }
  }
}

// These are the chart's readings of the whole transcript.
pub spec fn is_trail(chart: Chart, transcript: Transcript, readings: [Reading]) -> Bool {
  readings.size == transcript.exchanges.size + 1
    and not readings[0].is_surprise
    and (every name: Text {
      readings[0].moods.has(name) == chart.wears(name, transcript.first_face)
    })
    and every at, said in transcript.exchanges {
      is_next(chart, readings[at], said, readings[at + 1])
    }
}

// Returns a reading for each line, from line 0 on.
pub fn follow(chart: Chart, transcript: Transcript) -> List<Reading> {
  claim is_trail(chart, transcript, result)

  var readings: List<Reading> = [Reading { moods: chart.wearing(transcript.first_face) }]
  for line, said in transcript.exchanges { readings.push(read_next(chart, readings[line], said)) }
  readings
}

// After a blank arrow or a surprise, the face is all there is to go by.
pub fn read_next(chart: Chart, previous: Reading, said: Exchange) -> Reading {
  claim is_next(chart, previous, said, result)

  wearers = chart.wearing(said.face)
  if previous.moods.is_empty() { return Reading { moods: wearers } }

  var targets = Set<Text>()
  for name in previous.moods {
    targets.add(chart.next(name, said.remark) else return Reading { moods: wearers })
  }

  moods = wearers.filter(name => targets.has(name))
  if moods.is_empty() { Reading { moods: wearers, is_surprise: true } } else { Reading { moods } }
}

// Returns the lines of the transcript that the chart disagrees with.
pub fn surprises(readings: [Reading]) -> List<Size> {
  claim every line: Size {
    result.has(line) == (line < readings.size and readings[line].is_surprise)
  }

  var lines = List<Size>()
  for line, reading in readings {
    if reading.is_surprise { lines.push(line) }
  }

  lines
}

// If some walk through the chart gives the whole transcript, then the trail never rules it out,
// and never says that the chart was surprised.
pub proof fn keeps_every_walk(
  chart: Chart,
  transcript: Transcript,
  readings: [Reading],
  walk: [Text],
  line: Int,
) {
  require is_trail(chart, transcript, readings), walk.size == readings.size, 0 <= line < walk.size
  require chart.wears(walk[0], transcript.first_face)
  require every at, said in transcript.exchanges {
    chart.step(walk[at], said.remark) == walk[at + 1] and chart.wears(walk[at + 1], said.face)
  }

  claim readings[line].moods.has(walk[line]) and not readings[line].is_surprise

  if line > 0 {
    keeps_every_walk(chart, transcript, readings, walk, line - 1)
  }
}
