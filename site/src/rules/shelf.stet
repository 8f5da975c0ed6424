// How the page kept tools before it had the rack. This is still read, but never written.
import json { Json }

// The one that was changed last comes last.
pub type Shelf { pub readonly recipes: List<Text> }

pub Shelf is Json

pub fn Shelf.new(recipes: [Text]) -> Shelf { Shelf { recipes } }
