// Searches a list of editions for a clash, a channel at a time.

part of ledger

// The channel has two different editions with this number, and their spans overlap.
pub data Clash { channel: Channel, number: Int }

Clash is Shown {
  fn text(self) -> Text {
    "{@channel} has two different editions numbered {@number}, and their spans overlap"
  }
}

// Returns a list for each channel, with the positions of its editions, in order.
fn positions_by_channel(editions: [Edition]) -> List<List<Size>> {
  claim are_groups_of(result, editions)

  positions = List.filled_by(editions.size, n => Size(n))
  positions.group_by(position => editions[position].channel()).values()
}

// Returns the position of the first edition that clashes.
fn Ledger.first_clash(self, editions: [Edition], groups: [List<Size>]) -> Size? {
  proved require are_groups_of(groups, editions)
  claim match result {
    some(position) => position < editions.size and @has_clash(editions[position], editions)
    none => every edition in editions { not @has_clash(edition, editions) }
  }

  var first: Size? = none
  for n, group in groups {
    invariant match first {
      some(position) => position < editions.size and @has_clash(editions[position], editions)
      none => every done in groups[..n] {
        every position in done { not @has_clash(editions[position], editions) }
      }
    }

    position =
      group.first_where(position => @would_clash(editions[position], editions, group)) else continue
    first = min(position, first else position)
  }

  first
}

// `group` has the positions of all the editions of this one's channel.
fn Ledger.would_clash(self, edition: Edition, editions: [Edition], group: [Size]) -> Bool {
  proved require is_group_of(group, editions, edition.schedule.channel)
  claim result == @has_clash(edition, editions)

  if @look_up_is_withdrawn(edition) { return false }
  group.any(n => edition.clashes_with(editions[n]) and not @look_up_is_withdrawn(editions[n]))
    or @look_up_remaining(edition.channel()).any(other => edition.clashes_with(other))
}

// The claims are written in terms of these definitions.

// Whether the edition clashes with a remaining one, or with one of the others. Withdrawn ones don't
// count, on either side.
pub spec fn Ledger.has_clash(self, edition: Edition, others: [Edition]) -> Bool {
  if @has_withdrawn(edition) { return false }

  (any other in others { clash(edition, other) and not @has_withdrawn(other) })
    or any other in @editions_of(edition.schedule.channel) { clash(edition, other) }
}

// Each edition's position is in a group, along with all the others of its channel.
spec fn are_groups_of(groups: [List<Size>], editions: [Edition]) -> Bool {
  (every position, _ in editions {
    any group in groups { group.has(position) }
  })
    and every group in groups {
      every position in group {
        position < editions.size
          and is_group_of(group, editions, editions[position].schedule.channel)
      }
    }
}

spec fn is_group_of(group: [Size], editions: [Edition], channel: Channel) -> Bool {
  (every position in group { position < editions.size }) and every position, edition in editions {
    edition.schedule.channel != channel or group.has(position)
  }
}
