// Puts an edition in the place of those that it clashes with, and re-credits all of their spans.

part of ledger

// Withdraws each remaining edition that this one clashes with, whole, and accepts this one, even if
// it was withdrawn before. If it already remains, nothing changes. Returns a correction for each
// home and minute that's different after the whole step, by minute and then by home.
pub fn Ledger.replace_edition(edit self, edition: Edition) -> ignorable List<Correction> {
  accepted = @accepted_for(edition.channel())
  if accepted.has(edition) { return [] }

  changed = accepted.filter(other => edition.clashes_with(other)) + [edition]
  spanned = @spanned_by(changed)
  earlier = @snapshots_of(spanned)
  @timelines.get_or_insert(edition.channel(), Timeline(edition.channel())).replace_clashing(edition)
  @corrections_to(earlier)
}
