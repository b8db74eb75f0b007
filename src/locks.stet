// A process shows that it's alive by holding an exclusive lock on a file. The system releases the
// lock however the process ends, so it's never stale. Nothing here waits for a lock, since its
// holder may be frozen.
import io

// Returns false if someone else has a lock that's in the way.
pub fn try_lock(file: io.File, shared: Bool = false) -> Bool {
  file.lock(0s, shared) catch io.Error { reason: :busy, .. } { return false }
  true
}

// Those who ask take a shared lock, so that they don't mistake each other for the holder.
pub fn is_held(path: Path) -> Bool {
  file = io.open(path) catch io.Error { reason: :missing, .. } { return false }
  not try_lock(file, shared: true)
}
