// The town's murals, which an admin loads. To add one, draw it in this folder and list it here.
import ../mural { Mural }
import ./fox
import ./heron
import ./lighthouse
import ./train

// Each has the id that's in its address.
pub fn murals() -> List<(Text, Mural)> {
  [
    ("fox", fox.mural()), ("heron", heron.mural()), ("lighthouse", lighthouse.mural()),
    ("train", train.mural()),
  ]
}
