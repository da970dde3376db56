// All that the player has seen. Line 0 is the face that the robot began with, and each remark adds
// a line.
import ./face { Face }
import ./remark { Remark }

pub data Exchange { remark: Remark, face: Face }
pub data Transcript { first_face: Face, exchanges: List<Exchange> = [] }

pub fn Transcript.last_line(self) -> Size { @exchanges.size }

// Returns none for a line that doesn't exist yet.
pub fn Transcript.face_at(self, line: Size) -> Face? {
  if line == 0 { @first_face } else { @exchanges.get(line - 1)?.face }
}

pub spec fn Transcript.remarks(self) -> [Remark] { @exchanges.map(said => said.remark) }
