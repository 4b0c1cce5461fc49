// What's found in a tree. A scan reads it once it's quiet, and a look while it's busy.
pub module

import io
import manifest { Manifest }
import manifest/glimpse { Glimpse }

// What was in the tree at a moment when it was quiet.
pub type View = files(Manifest) | missing | unreadable(io.Error)

// How a look turned out. A missing tree counts as an empty one.
pub type Look = found(Glimpse) | unreadable(io.Error)
