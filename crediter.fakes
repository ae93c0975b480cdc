// Sources of schedules and of editions, for tests. A test that says `with crediter` gets empty
// ones, and can revise them at any point, as in `ScheduleSource.publish(host, schedule)`.

import net { Host }

with ScheduleSource = replaceable(FakeSchedules.new())
with EditionSource = replaceable(FakeEditions.new())

// It's shared, so one task can revise it while others read.
pub shared type FakeSchedules { listings: Map<(Text, Channel), Listing> }

// `pending` is in the order that it's due.
type Listing { current: Schedule? = none, reads: Int = 0, pending: List<Pending> = [] }
type Pending { due_at_read: Int, schedule: Schedule }

pub fn FakeSchedules.new() -> FakeSchedules { FakeSchedules { listings: Map() } }

// Replaces a channel's schedule on one host.
pub fn FakeSchedules.publish(edit self, host: Host, schedule: Schedule) {
  @publish_after(0, host, schedule)
}

// Publishes once the channel has been read this many more times from that host. That revises a
// schedule partway through a run that the test starts with a single call.
pub fn FakeSchedules.publish_after(edit self, reads: Size, host: Host, schedule: Schedule) {
  edit listing = @listings.get_or_insert(("{host}", schedule.channel), Listing {})
  listing.pending.push(Pending { due_at_read: listing.reads + reads, schedule })
  listing.pending.sort_by(revision => revision.due_at_read)
}

pub FakeSchedules is ScheduleSource {
  fn read(edit self, host: Host, channel: Channel) -> ScheduleSource.read {
    edit listing = @listings.get(("{host}", channel)) else return :unknown_channel
    while listing.pending.first() is some(next) and next.due_at_read <= listing.reads {
      listing.current = listing.pending.remove(0).schedule
    }

    listing.reads += 1
    :found(listing.current else return :unknown_channel)
  }
}

// This is shared too.
pub shared type FakeEditions { archives: Map<(Text, Channel), Archive> }

type Archive { reads: Int = 0, issues: List<Issue> = [] }
type Issue { due_at_read: Int, edition: Edition }

pub fn FakeEditions.new() -> FakeEditions { FakeEditions { archives: Map() } }

// Adds an edition to those that one host has. It may clash with them, as a real host's could.
pub fn FakeEditions.publish(edit self, host: Host, edition: Edition) {
  @publish_after(0, host, edition)
}

// Publishes once the channel's editions have been read this many more times from that host, for any
// span.
pub fn FakeEditions.publish_after(edit self, reads: Size, host: Host, edition: Edition) {
  edit archive = @archives.get_or_insert(("{host}", edition.channel()), Archive {})
  archive.issues.push(Issue { due_at_read: archive.reads + reads, edition })
}

pub FakeEditions is EditionSource {
  fn read(edit self, host: Host, channel: Channel, span: Span) -> EditionSource.read {
    edit archive = @archives.get(("{host}", channel)) else return :found([])
    due = archive.issues.filter(
      issue => issue.due_at_read <= archive.reads and issue.edition.span.overlaps(span)
    )
    archive.reads += 1
    :found(due.map(issue => issue.edition))
  }
}
