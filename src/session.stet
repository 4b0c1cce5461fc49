// The watch command's loop.
import diff
import manifest { Manifest }
import watch/tree { Tree }
import ./display { Display }

pub fn run(take tree: Tree, published: Manifest, take display: Display) {
  no_files = Manifest.empty(published.patterns)
  loop {
    match tree.next() {
      none => {}
      some(:files(current)) => display.show(diff.between(published, current))
      some(:missing) => display.show(diff.between(published, no_files))
      some(:unreadable(e)) => fail e
    }
  }
}
