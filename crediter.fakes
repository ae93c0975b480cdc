// A schedule source for tests. A test that says `with crediter` gets an empty one, and can revise
// it at any point, as in `ScheduleSource.publish(host, channel, slots)`.

import net { Host }

with ScheduleSource = replaceable(FakeSchedules.new())

// It's shared, so one task can revise it while others read.
pub shared type FakeSchedules { listings: Map<(Text, Channel), Listing> }

// `pending` is in the order that it's due.
type Listing { slots: List<Slot>? = none, reads: Int = 0, pending: List<Pending> = [] }
type Pending { due_at_read: Int, slots: List<Slot> }

pub fn FakeSchedules.new() -> FakeSchedules { FakeSchedules { listings: Map() } }

// Replaces a channel's slots on one host. They aren't checked, so a test can publish a bad
// schedule.
pub fn FakeSchedules.publish(edit self, host: Host, channel: Channel, slots: [Slot]) {
  @publish_after(0, host, channel, slots)
}

// Publishes once the channel has been read this many more times from that host. That revises a
// schedule partway through a run that the test starts with a single call.
pub fn FakeSchedules.publish_after(
  edit self,
  reads: Size,
  host: Host,
  channel: Channel,
  slots: [Slot],
) {
  edit listing = @listings.get_or_insert(("{host}", channel), Listing {})
  listing.pending.push(Pending { due_at_read: listing.reads + reads, slots })
  listing.pending.sort_by(revision => revision.due_at_read)
}

pub FakeSchedules is ScheduleSource {
  fn read(edit self, host: Host, channel: Channel) -> ScheduleSource.read {
    edit listing = @listings.get(("{host}", channel)) else return :unknown_channel
    while listing.pending.first() is some(next) and next.due_at_read <= listing.reads {
      listing.slots = listing.pending.remove(0).slots
    }

    listing.reads += 1
    :found(listing.slots else return :unknown_channel)
  }
}
