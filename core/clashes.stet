// Searches a list of editions for a clash, a channel at a time.

part of ledger

// The channel has two different editions with this number, and their spans overlap.
pub data Clash { channel: Channel, number: Int }

Clash is Shown {
  fn text(self) -> Text {
    "{@channel} has two different editions numbered {@number}, and their spans overlap"
  }
}

// Returns a list for each channel, with the positions of its editions, in order.
fn positions_by_channel(editions: [Edition]) -> List<List<Size>> {
  claim are_groups_of(result, editions)

  List.filled_by(editions.size, at => Size(at)).group_by(at => editions[at].channel()).values()
}

// Returns the position of the first edition that clashes.
fn Ledger.first_clash(self, editions: [Edition], groups: [List<Size>]) -> Size? {
  proved require are_groups_of(groups, editions)
  claim match result {
    some(at) => at < editions.size and @has_clash(editions[at], editions)
    none => every edition in editions { not @has_clash(edition, editions) }
  }

  var first: Size? = none
  for n, group in groups {
    invariant match first {
      some(at) => at < editions.size and @has_clash(editions[at], editions)
      none => every done in groups[..n] {
        every at in done { not @has_clash(editions[at], editions) }
      }
    }

    at = group.first_where(at => @would_clash(editions[at], editions, group)) else continue
    first = min(at, first else at)
  }

  first
}

// `group` has the positions of all the editions of this one's channel.
fn Ledger.would_clash(self, edition: Edition, editions: [Edition], group: [Size]) -> Bool {
  proved require is_group_of(group, editions, edition.schedule.channel)
  claim result == @has_clash(edition, editions)

  if @is_withdrawn(edition) { return false }
  group.any(at => edition.clashes_with(editions[at]) and not @is_withdrawn(editions[at]))
    or @accepted_for(edition.channel()).any(other => edition.clashes_with(other))
}

// The claims are written in terms of these definitions.

// Whether the edition clashes with an accepted one, or with one of the others. Withdrawn ones don't
// count, on either side.
pub spec fn Ledger.has_clash(self, edition: Edition, others: [Edition]) -> Bool {
  if @has_withdrawn(edition) { return false }

  (any other in others { clash(edition, other) and not @has_withdrawn(other) })
    or any other in @editions_of(edition.schedule.channel) { clash(edition, other) }
}

// Each edition's position is in a group, along with all the others of its channel.
spec fn are_groups_of(groups: [List<Size>], editions: [Edition]) -> Bool {
  (every at, _ in editions {
    any group in groups { group.has(at) }
  })
    and every group in groups {
      every at in group {
        at < editions.size and is_group_of(group, editions, editions[at].schedule.channel)
      }
    }
}

spec fn is_group_of(group: [Size], editions: [Edition], channel: Channel) -> Bool {
  (every at in group { at < editions.size })
    and every at, edition in editions { edition.schedule.channel != channel or group.has(at) }
}
