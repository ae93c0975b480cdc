// Applies editions to the ledger, and re-credits the minutes in their spans.

part of ledger

// The channel has two different editions with this number, and their spans overlap.
pub data Clash { channel: Channel, number: Int }

Clash is Shown {
  fn text(self) -> Text {
    "{@channel} has two different editions numbered {@number}, and their spans overlap"
  }
}

// Lays an edition over the channel's lower ones, and returns a correction for each home and minute
// whose credits changed, by minute and then by home. Editions may come in any order.
pub fn Ledger.apply_edition(edit self, edition: Edition) -> ignorable List<Correction> fails Clash {
  @apply_editions([edition])
}

// Applies the editions as one step, so a home and minute has one correction at most. If any of them
// clashes, with an accepted one or with another of these, none is applied.
pub fn Ledger.apply_editions(edit self, editions: [Edition]) -> ignorable List<Correction>
    fails Clash {
  if editions.first_where(edition => @would_clash(edition, editions)) is some(refused) {
    fail Clash { channel: refused.channel(), number: refused.number }
  }

  // A source that's polled mostly answers with repeats, whose minutes needn't be credited again.
  fresh = editions.filter(edition => not @accepted_for(edition.channel()).has(edition))
  earlier = @spanned_by(fresh).map(((minute, home)) => @credits(home, minute))
  for edition in take fresh {
    edit timeline = @timelines.get_or_insert(edition.channel(), Timeline(edition.channel()))
    timeline.add(edition)
  }

  @corrections_to(earlier)
}

// Says which edition decides each part of the span, and where there's none, in order of time.
pub fn Ledger.stretches(self, channel: Channel, span: Span) -> List<Stretch> {
  timeline = @timelines.get(channel) else return Timeline(channel).stretches(span)
  timeline.stretches(span)
}

fn Ledger.would_clash(self, edition: Edition, others: [Edition]) -> Bool {
  others.any(other => edition.clashes_with(other))
    or @accepted_for(edition.channel()).any(other => edition.clashes_with(other))
}

// Returns the homes that heard an edition's channel in a minute that its span overlaps.
fn Ledger.spanned_by(self, editions: [Edition]) -> List<(Minute, Home)> {
  // Many editions may share a minute, whose logs are only searched once for each channel.
  var searches = Set<(Minute, Channel)>()
  for edition in editions {
    for minute in @minutes_in(edition.span) { searches.add((minute, edition.channel())) }
  }

  var spanned = List<(Minute, Home)>()
  for (minute, channel) in searches { spanned += heard_in(minute, @logs[minute], channel) }

  // A home may have heard two of the channels in one minute.
  spanned.sort()
  spanned.dedup()
  spanned
}

// Returns the minutes with any viewing that the span overlaps, in any order.
fn Ledger.minutes_in(self, span: Span) -> List<Minute> {
  require span.start < span.end

  first = Minute.containing(span.start)
  last = Minute.containing(span.end - 1)

  // A day's span shouldn't cost a pass over a year's ledger, and a span may be centuries long, so
  // this goes through whichever has fewer minutes.
  length = Int(last) - Int(first) + 1
  if length > @logs.size {
    return @logs.keys().filter(minute => first <= minute <= last)
  }

  List.filled_by(length, n => Minute(Int(first) + n)).filter(minute => @logs.has(minute))
}

fn Ledger.accepted_for(self, channel: Channel) -> [Edition] {
  if @timelines.get(channel) is some(timeline) { timeline.editions } else { [] }
}
