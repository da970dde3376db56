// All that the player has seen. Line 0 is the face that the robot began with, and each remark adds
// a line.
import ./face { Face }
import ./remark { Remark }

pub data Exchange { remark: Remark, face: Face }
pub data Transcript { first_face: Face, exchanges: List<Exchange> = [] }

pub fn Transcript.last_line(self) -> Size { @exchanges.size }

pub spec fn Transcript.remarks(self) -> [Remark] { @exchanges.map(said => said.remark) }
