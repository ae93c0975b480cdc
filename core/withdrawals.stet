// Withdraws an edition from the ledger, and re-credits the minutes in its span.

part of ledger

// None of the channel's remaining editions has this number and a span with this second.
pub data NoSuchEdition { channel: Channel, number: Int, at: Second }

NoSuchEdition is Shown {
  fn text(self) -> Text {
    "{@channel} has no edition numbered {@number} to withdraw at {@at.moment()}"
  }
}

// Withdraws the channel's edition with this number whose span has the second `at`, even if a higher
// one decides that second. Returns a correction for each home and minute whose credits changed, by
// minute and then by home. The edition stays withdrawn, even if it's applied again.
pub fn Ledger.withdraw_edition(
  edit self,
  channel: Channel,
  number: Int,
  at: Second,
) -> ignorable List<Correction> fails NoSuchEdition {
  edition = @accepted_for(channel)
      .first_where(edition => edition.number == number and edition.span.covers(Int(at)))
    else fail NoSuchEdition { channel, number, at }

  spanned = @spanned_by([edition])
  earlier = spanned.map(((minute, home)) => @credits(home, minute))
  @timelines[channel].withdraw(edition)
  @corrections_to(earlier)
}

fn Ledger.is_withdrawn(self, edition: Edition) -> Bool {
  @timelines.get(edition.channel()) is some(timeline) and timeline.withdrawn.has(edition)
}
