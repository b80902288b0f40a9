// The made-up wordmarks. Each has a few faults planted in it, which wordmarks.tests lists.
import json { Json }
import ./contour { Contour }
import ./reading { read_outline }

pub table Wordmark | title: Str {
  sondel           | "Sondel"
  kelvit           | "KELVIT"
  luelle           | "luelle"
}

pub Wordmark is Json

const sondel_path: [u8] = embed "../samples/sondel.txt"
const kelvit_path: [u8] = embed "../samples/kelvit.txt"
const luelle_path: [u8] = embed "../samples/luelle.txt"

pub fn Wordmark.contours(self) -> List<Contour> {
  path_data = match self {
    :sondel => sondel_path
    :kelvit => kelvit_path
    :luelle => luelle_path
  }

  read_outline(path_data.utf8_lossy()).contours catch _ { panic("a wordmark can't be read") }
}
