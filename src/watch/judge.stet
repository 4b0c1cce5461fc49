// Decides whether to believe a scan.
import ./listener { Listener }
import ./scan { Outcome }
import ./view { View }

pub type Judge {
  quiet: Duration,
  last_unsure: Sighting? = none,  // what the last scan found, if it was unsure
}

// A view that every scan has found since that time.
type Sighting { view: View, since: MonotonicTime }

pub fn Judge.new(quiet: Duration) -> Judge { Judge { quiet } }

pub fn Judge.may_believe(self, outcome: Outcome) -> Bool {
  outcome is :sure(_) or (outcome is :unsure(_) and @last_unsure is not none)
}

// Returns the scan's view if it's to be believed. If not, the tree will be scanned again.
pub fn Judge.decide(
  edit self,
  take outcome: Outcome,
  started: MonotonicTime,
  edit listener: Listener,
) -> View? {
  claim if result is some(view) {
    old outcome is :sure(found) | :unsure(found) and identical(found, view)
  }

  earlier = @last_unsure.take()
  match take outcome {
    :sure(view) => return view
    :unsure(view) => return @confirm(view, started, earlier, edit listener)
    :spoiled => {}
    :changed => listener.note(:change)
    :too_soon(_) => listener.note(:too_soon)
  }

  none
}

// The event for a rename or a removal may be queued behind thousands of others. So what such a
// change could have caused is only believed once two scans in a row have found it. If events have
// been lost, nothing else shows that the tree is quiet, so those have to be an interval apart.
fn Judge.confirm(
  edit self,
  take view: View,
  started: MonotonicTime,
  earlier: Sighting?,
  edit listener: Listener,
) -> View? {
  same_since: MonotonicTime? = if earlier is some(sighting) and agree(sighting.view, view) {
    sighting.since
  } else {
    none
  }

  @last_unsure = Sighting { view, since: same_since else Clock.monotonic() }
  if same_since is some(since) and (not listener.has_lost_events or started - since >= @quiet) {
    return view
  }

  if listener.has_lost_events { listener.note(:too_soon) }
  none
}

fn agree(first: View, second: View) -> Bool {
  match (first, second) {
    (:files(before), :files(after)) => before.files == after.files
    (:unreadable(_), :unreadable(_)) => true
    else => false
  }
}
