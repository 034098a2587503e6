// Looks at a file in such a way that any later change to it will show.
//
// A link that's renamed and met again is noticed by its file's time of change. But a second change
// in the same tick leaves that time alone. So a look at a file that has just changed has to wait
// out the tick, or else be marked as unsettled.
import io
import system { FileTime }
import tasks
import unix { Metadata }
import ./links { FileId, id_of }

const kernel_tick = 25ms  // The clock for file times moves every 10 ms at worst, and may be late.

pub type Settler {
  waited_for: Map<FileId, FileTime> = Map(),  // the change whose tick was waited out
  unsettled_looks: Size = 0,
}

pub fn Settler.new() -> Settler { Settler {} }

// Returns the metadata and Status's `unsettled`, or none if the link has gone. After a wait that's
// the metadata from before it, which then differs from any later if the file changed.
pub fn Settler.look(edit self, look_up: fn() -> Metadata? fails io.Error) -> (Metadata, Size?)? {
  asked_at = Clock.now()
  metadata = try look_up()
  if metadata.kind is :folder or metadata.links <= 1 { return (metadata, none) }
  wait = wait_to_settle(metadata.changed, asked_at) else return (metadata, none)

  // A file that keeps changing would otherwise cost a wait at each of its links.
  file = id_of(metadata)
  if @waited_for.get_or_insert(file, metadata.changed) != metadata.changed {
    @unsettled_looks += 1
    return (metadata, @unsettled_looks)
  }

  _ = tasks.sleep(wait)
  if id_of(try look_up()) == file { (metadata, none) } else { none }
}

// Returns none if the tick of `changed` is over. So it does for a time far ahead, which is by some
// other clock.
fn wait_to_settle(changed: FileTime, now: Moment) -> Duration? {
  // No wait is long, whatever the file's time.
  claim if result is some(wait) { wait <= 3s }

  // Some disks keep only whole seconds.
  tick = if changed.subsecond_nanos == 0 { 1s + kernel_tick } else { kernel_tick }
  wait = tick - (now - changed.moment())
  if 0s < wait <= tick + 1s { wait } else { none }
}
