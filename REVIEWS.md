# Reviews

## 7 January 2027, at 056841e
One bug, which is about speed. I found no wrong credit or correction, and no panic.

### Bug: `apply_editions` takes minutes for a year of many channels' editions
**Input.** An empty ledger, with no samples. Each of the channels "channel 0", "channel 1" and so on
has three editions for each of 365 days: numbers 1 and 2 span the day, with 24 slots of an hour, and
number 3 spans 20:00 to 21:00, with one slot. Nothing clashes. Put them in one list, channel by channel,
and call `ledger.apply_editions(all)` in a program made by `stet build`.

**Right answer.** All are accepted in about a second, as they are when they're passed in several calls.
Three editions a day for a year is the load that README.md names, and it sets no limit on a step. An
analyst who loads an archive of every channel has this list, and one call is the only way to apply it
all or not at all.

**What it did.** It accepted them, but took up to five minutes.

| Channels | Editions | One call | A call for each channel | A call for each edition |
|-|-|-|-|-|
| 20 | 21,900 | 0.6 s | | |
| 100 | 109,500 | 16 s | 0.4 s | 0.3 s |
| 200 | 219,000 | 76 s | | |
| 300 | 328,500 | 287 s | 1.3 s | 1.2 s |

### For the owner to decide
These follow from what README.md or NOTES.md says, so I don't count them as bugs. I saw each one.

1. **Mending an edition twice loses the corrected one.** Apply a cut log as number 2. Withdraw number 2
   and apply the whole log, as README.md says, and then repeat those two calls, as a retry or a second
   analyst might. The second withdrawal takes the whole log. Applying it again succeeds with no
   corrections, but it stays withdrawn, and the viewing has no program. The same goes for any edition
   that's withdrawn by mistake and applied again: the call answers just as if it were in force. This is
   NOTES.md's open question. Should there be an undo, or should the caller at least be told?
2. **A new ledger can't poll a host that has both the wrong edition and the corrected one.** The ledger
   is in memory, so that's every run after the one that mended it. The whole answer is refused as a
   `Clash`, and withdrawing the number fails with `NoSuchEdition`, since neither was accepted. The way
   out is to apply the wrong one alone, withdraw it and read again, which README.md doesn't mention.
3. **CSV that's cut right after a line break is accepted.** A header alone took a minute from its
   program to no program, both as a plain schedule and as a higher edition.
4. **A slip in naming a channel isn't noticed.** With a column named `Channel` or ` channel`, south's
   row went into north's schedule. A row for `north ` among rows for `north` was left out without a word.
5. **An older plain schedule that's applied late undoes a newer one.**
6. **Samples that come 11 and 9 seconds apart in turn give 57 seconds a minute,** so a receiver with
   that jitter loses 5% of its viewing.
7. **Long spans that overlap are slow.** With viewing in every minute of a year, one step of 1,095
   editions of a channel, each from its own day until after the year's end, took 30 s. One edition for
   the whole year took 0.5 s. That matters if a broadcaster issues editions "until further notice".

### What else I tried
All of it was from a separate program that added the package, and it behaved as documented.
- CSV, with and without a `channel` column: names such as `007`, `null` and `channel`, quotes, a listing
  inside a cell, the same text twice, repeated and unnamed columns, byte order marks, lone CRs, offsets,
  leap seconds, fractions of a second, and the years 0 and 9999.
- Samples at the first and last `Second` and around 1970, under editions that span all of time and have
  the highest and lowest `Int` as numbers, with a withdrawal and its refusal.
- Both fakes: revisions that fall due at the same read, two hosts, and mending a clash between polls.
- Size: a week of 1,000 homes (1.4 s to record, 3.2 s for 1.7 million corrections, 0.4 s to withdraw a
  day's log), ten years of one channel's editions with every log withdrawn (under 1 s), a 23 MB listing
  (0.06 s), and one-slot revisions of a year's plain schedule (60 ms each).

### What's called proved
In a scratch copy, two slips still proved: `refresh_editions` reporting a clash as `failed`, and
`parse_schedule` dropping rows from CSV that has no `channel` column. The committed code does neither,
and tests cover both. README.md should call them only tested, and the next commit has it do so.

## 7 January 2027, a second review, at af4d037
The code hasn't changed since the review above, so its bug and its gaps still stand. I found one more
bug, also about speed, and a way to withdraw the wrong edition by following README.md. I found no wrong
credit or correction, and no panic.

### Bug: re-crediting the same viewing takes minutes when it's spread over many channels
**Input.** README.md's week: 1,000 homes, each with a sample every ten seconds from 18:00 to 22:00 for
seven days. Home h always watches channel h mod N. Record the samples. Then, for each day and channel,
call `apply_edition` with a number 1 and then a number 2. Each spans the day with 48 half-hour slots,
and the two have different program names. The program was made by `stet build`.

**Right answer.** 3,360,000 corrections in about 7 s, whatever N is. The samples and the number of
corrections are the same for every N, and each edition concerns only its own channel's viewers.
Recording and reporting take about 2 s each for any N. README.md's advice to apply schedules first
can't help, since logs and corrections come after air.

**What it did.** It returned that many corrections, but took up to three and a half minutes. The last
column has one `apply` of a week's plain schedule for each channel, in place of the editions.

| Channels | Two editions a day | One plain schedule |
|-|-|-|
| 1 | 7 s | 4 s |
| 20 | 20 s | 8 s |
| 100 | 83 s | 44 s |
| 300 | 210 s | 89 s |

This isn't the bug above, which needs no samples, and goes away when each edition has its own call.

### For the owner to decide
These follow from the ticket or README.md, so I don't count them as bugs. I saw each one.

1. **Withdrawing at the start of a stretch can take the day before's edition, for good.** The ticket and
   README.md both suggest naming an edition by "the start of one of its stretches". But neighboring
   editions with the same number share one stretch, and daily logs are such neighbors.
   - Apply a good number 2 for 06:00 on 7 January to 06:00 on the 8th, and a wrong number 2 for the 24
     hours after that. Ask for the stretches of 8 January, midnight to midnight. There's one, numbered 2.
   - Withdraw number 2 at its start. That succeeds, and takes the **good** log. The evening of the 7th
     has no program, and the 8th still has the wrong one.
   - The corrected log is then refused as a clash, and applying the good one again succeeds but does
     nothing.

   The only warning is the dates of the corrections, which come too late. Should README.md say to name a
   second that was credited wrongly? Should a caller be able to see an edition's span before withdrawing it?
2. **A log that's reissued each day for the whole year so far is slow.** With just 10 homes that watch
   four hours a day for a year, I applied 365 editions one at a time. Each ran from the first day to one
   day later than the last, and agreed with it on the earlier days. I stopped it after five and a half
   minutes. README.md does say that an edition's whole span is credited again. This is akin to gap 7 above.
3. **`adds_up` passes impossible credits.** It's offered for credits that have been stored or adjusted,
   and it accepts a minute with 600 seconds viewed, whose credits are 700 and -100.
4. **An invisible character can hide the `channel` column.** If it's the first column, and the text starts
   with two byte order marks, or with an empty line and then one, south's row goes into north's schedule.
   This is gap 4 above, but with a header that looks right.

### What else I tried
All of it was from a separate program that added the package, and it behaved as documented.
- 5,000 random runs of 120 samples, plain schedules, editions, repeats and withdrawals, with many tied
  numbers. I kept a copy of the credits from just `record`'s minutes and the corrections. After each
  accepted step, it matched a second-by-second model of my own.
- A caller made by `stet release`, with its own `EditionSource` and no `ScheduleSource`, on the real clock.
  An answer after 61 s was refused, and the next read worked.
- Saving a report as JSON and reading it back.
- CSV with columns named `row` and `value`, rows with only a note or spaces, quoted empty rows, stray
  quotes, semicolons, a change of the clocks, and times written as numbers, dates or 24:00.
- The ticket's "as fast": the 20-channel week above took 20 to 21 s both before and after withdrawals
  were added.
- README.md's memory figure (the week took about 740 MB), and 17,520 patches over one edition for a year
  (1.3 s to apply them, and 0.5 s to withdraw the one beneath).
