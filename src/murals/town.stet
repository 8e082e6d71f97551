// The town's murals, which an admin loads. To add one, draw it in this folder and list it here.
import ../mural { Mural }
import ./heron

// Each has the id that's in its address.
pub fn murals() -> List<(Text, Mural)> { [("heron", heron.mural())] }
