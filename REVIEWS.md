# Reviews

Bugs 2, 3, 5, 6 and 7 have since been fixed, and so has one night confirming itself when both its estimates have times. README.md gives the rest as limits.

## January 9, 2027, of commit 0165d96

I read the rules and the views, and ran about 500,000 generated diaries through the analysis: quiet seasons, one wrong night, and outbursts followed as they fade. On the page I tried UT typed a key at a time, a two-digit year, a day that rounds into the next year, correcting a star, breaks, a held n, Undo, deleting a diary and opening its backup twice, a backup cut short, full storage, two tabs, odd headings, and random clicks. A diary of 1,000 nights opened and took an entry in 3 s. I found no panic, no data lost without a warning, nothing wrong with times in UT, and no claim that's false on the page.

There are four bugs, each seen on the page. Unless a case says otherwise, its diary has one instrument with a reach of 12, a clear sky, dates in 2025, and this table. Q is 10.5 10.4 10.3 10.2 10.1 10.0, on every fifth night from January 1.

    2025-01-01  2.0  2.0
    2025-05-01  1.2  1.3
    2026-05-01  5.0  5.0

### 1. One unusual night makes a confirmed outburst

**Input.** Log Jan 24 9.9, Jan 25 9.9, Feb 21 9.6, Feb 24 9.4, Feb 27 9.5, Apr 24 7.5, Apr 28 7.5, May 11 8.1 and May 13 8.2. All nine are "Ordinary", within 0.22 of the curve. H is 5.9, n is 4.2, and it's visible until August 26. Now add Mar 28 7.6, which is a magnitude too bright.

**Right.** March 28 is unconfirmed, and there's no outburst. SPEC.md says that one unusual night alone is never called a confirmed outburst, and no other night here is unusual without it.

**Seen.** "Apr 24 – May 13, 2025, Confirmed outburst … Seen on 4 good nights", and the notice that the comet is in outburst. H is 7.4, n is 1.7, and it's visible until October 26, marked as doubtful.

Two more, which get no warning of a low n:
- Feb 17 10.0, Feb 28 9.8, Mar 2 9.7, Mar 5 9.7, Apr 5 8.9, Apr 7 8.3, Apr 14 8.4 and Apr 16 8.4 are all "Ordinary". Adding Apr 6 7.2 gives a confirmed outburst of April 6 to 7.
- A faint night does it too. Jan 20 10.6, Feb 18 10.1, Feb 22 10.0, Apr 9 8.3, Apr 14 8.3, Apr 16 8.4, Apr 19 8.2 and Apr 24 8.2 are all "Ordinary", and it's visible until August 4. Adding Apr 4 9.4 gives a confirmed outburst of April 9 to 24, and September 11.

It's rare: 53 of 400,000 generated diaries of 5 to 10 nights, each with one wrong night. Most of those that I looked at had a gap of about a month.

### 2. Finding the comet far too faint takes away the forecast's warning

**Input.** To Q, add a second instrument with a reach of 14. On February 1, miss the comet in the first instrument, though a star of 12.0 showed. The forecast warns that it wasn't seen when it should have been. Then find it in the second instrument: 12.5 that same night, 12.8 on February 6, 13.1 on February 11 and 13.4 on February 16.

**Right.** The forecast goes on warning. README.md says that it does when the latest nights, or a miss in a clear sky, disagree with the curve. Here both do, by 2.6 to 3.9 magnitudes, which no offset explains. Turning to a larger instrument is just what an observer does when a comet breaks up.

**Seen.** The warning goes as soon as 12.5 is saved, and none comes back. "Latest estimate" is 13.40, and the instrument that reaches 12 and missed the comet is told "Until about Sep 1, 2025 (Aug 12 to Oct 24)". Only the second instrument's date is called rough. Without the miss there's no warning either.

### 3. A heading after "#" can be passed over, which exchanges the distances

**Input.** Give Q this table, which has the Sun first. Its heading is "date, distance from the Sun, distance from Earth".

    # 日付 日心距離 地心距離
    2025-01-01 2.0 1.2
    2025-02-01 1.8 1.1
    2025-03-01 1.8 1.5
    2025-04-01 1.9 2.1
    2025-05-01 2.1 2.7
    2025-06-01 2.4 3.2

**Right.** H is 7.2 and it's visible until April 15, as it is without the "#". Or else the table is refused. README.md says that a heading may put the Sun first, and that an unclear one is refused.

**Seen.** It's accepted with Earth first. H is 8.2, and it's visible until March 13. The only sign is the preview's "It starts 2.0000 au from Earth". `# UT r delta` and `# date Sonne Erde` do the same.

### 4. The last night of its fading withdraws an outburst of 2.5 magnitudes

**Input.** Log May 11 7.7, May 15 7.8, May 18 7.9, May 25 8.3, May 29 8.4, Jun 11 8.7, Jun 17 6.5, Jun 23 8.3, Jun 25 8.6 and Jul 2 9.1. June 17 to 25 is a confirmed outburst of 2.5 magnitudes, seen on 3 good nights. n is 2.8, and it's visible until October 30. Now add Jul 7 9.5, when it's back on that curve.

**Right.** The outburst stays, and its nights don't shape n. README.md promises that of more nights of a fading, and excepts only small outbursts.

**Seen.** June 17 is "Unconfirmed … No second good night backed it up". n is 1.9, and it's visible until December 23, marked as doubtful.

Likewise Mar 29 8.4, Apr 1 8.3, Apr 7 8.2, Apr 12 5.9, Apr 19 7.1, Apr 23 7.2 and Apr 28 7.4 have a confirmed outburst of 2.1. May 2 7.6 withdraws it, and May 6 7.8 brings it back. This is rare too: 3 of 25,000 generated outbursts of 2 to 5 magnitudes that had three bright nights, all of them quick to fade.

### For the owner to decide

These are limits that README.md names, or that follow from its rules, and that could hurt an observer.

- **Should one night be able to get two dates?** On a device set to UT, Q with 8.0 at both 12:00 and 16:00 UT on January 31 has a confirmed outburst of January 30 to 31. In Japan those are 21:00 and 01:00 of one night, and an observer may well keep his laptop on UT. Giving the small hours today's date, after 15:00, does the same.
- **Should each stretch have its own reference instrument?** Give Q a break on February 1, and log every fifth night from February 5 in a second instrument only. After six nights the last stretch has no good night and no forecast. The seventh gives it a curve, and takes away the first stretch's.
- **Should the page promise that a second bright night "would confirm it"?** It says so after Feb 24 9.3, Feb 28 9.1, Mar 2 9.2, Mar 8 8.9, Mar 12 8.9 and Apr 10 7.1. Adding Apr 13 7.0 instead makes both nights "Ordinary", with an n of 9.5.
- **Should several unconfirmed nights in a row put a warning on the forecast?** Q with Feb 6 7.8, Feb 17 7.6, Feb 28 7.4 and Mar 11 7.2 has been nearly 2 magnitudes above its curve for a month, and its dates have no notice.
- **Should a title decide the order of the distances?** With no other heading, the line "Distances from the Sun and Earth" puts the Sun first, but the same line after "#" doesn't.
- **Should a tab save again after a failed save?** If another tab saves meanwhile, it doesn't, even once there's room, and it doesn't show the other's entry. It does go on saying to download a backup.

## January 9, 2027, a second look, at commit 97e102f

I looked where the review above didn't. About 400,000 generated diaries had comets that break up, hazy nights in an outburst, three instruments, entries logged out of order, and distant comets. On the built page I tried a close pass by Earth, Japanese input in a star's name, full-width and odd numbers, Undo in a tab that was frozen or left while another saved, saved text cut short, odd names for a backup, formulas in the CSV's notes, the log's search and filters, a phone, and 2,000 estimates with ten years of daily distances. I found no panic, no lost data, nothing slow, and no claim that's false on the page.

There are four more bugs, each seen on the page. The table, the instrument and Q are as above, unless a case says otherwise.

### 5. A comet that only fades gets a confirmed outburst

**Input.** Log May 11 8.0, May 16 8.3, May 21 8.5, May 26 8.7 and May 31 9.0. All five are "Ordinary", within 0.04 of the curve. Then it breaks up: add Jun 5 10.5, Jun 10 11.0, Jun 15 11.5 and Jun 20 12.0.

**Right.** There's no outburst. Each night is fainter than the one before, and none is brighter than distance explains. SPEC.md asks for real outbursts, and README.md says that an unusual night jumps above the quiet nights before it.

**Seen.** Saving June 20 brings "May 26 – May 31, 2025, Confirmed outburst. Up to 1.0 magnitudes above the curve, or 2.6 times as bright." n is 12.3, and the page has no warning of any kind.

It also happens on the way in. Q with Feb 2 10.1, Feb 9 11.1, Feb 16 11.4, Feb 23 11.5, Mar 2 11.7, Mar 9 11.8 and Mar 16 12.0 has a confirmed outburst of January 26 to February 2.

Unlike bug 1, this takes no wrong night, and it's far less rare: 349 of 20,832 generated comets that had 4 to 14 quiet nights and then faded, to no fainter than 14.

### 6. A fading comet's curve rests on one night, and the warning says "brighter"

**Input.** With a reach of 13, log 10.5 10.4 10.3 10.2 10.1 11.1 11.5 12.0 12.4 on every fifth night from January 1. H is 6.1, and the forecast rightly warns that it has been 2.2 magnitudes fainter than its curve. Now add Feb 15 12.9.

**Right.** The page goes on saying that the comet is fainter than its curve, or that it isn't following its distance. It has lost 2.8 magnitudes in 25 days while coming nearer. README.md says that a curve takes three good nights, and leaves out those that are far from the rest.

**Seen.** The curve goes through February 15 alone. The other nine nights are "Off the curve", five of which agree with each other, and H is 9.3. The warning becomes "Lately it has been 0.6 magnitudes brighter than its curve", which tells him that the dates are too cautious. They are "Until about Jun 17, 2025 (Jun 9 to Jul 2)", for a comet that's days from being lost.

Of the same 20,832 fading comets, 497 had just one estimate on the curve, and 381 were called brighter than it.

### 7. A hazy night brings a lone, far brighter one into a confirmed outburst

**Input.** To Q, add Jan 31 8.0, Feb 5 8.4, Feb 10 8.8 and Feb 26 6.0. January 31 to February 10 is a confirmed outburst of 1.9 magnitudes, and February 26 "Needs another night". Now add Feb 18 8.8, in haze.

**Right.** February 26 still needs another night. It's 16 days from the last good night, and 2.4 magnitudes higher. README.md lists as tested "that a hazy night can't bring a higher one into an outburst", and says that a lone bright night joins only if it's at most 0.2 higher than the last good night.

**Seen.** "Jan 31 – Feb 26, 2025, Confirmed outburst. Up to 3.3 magnitudes above the curve, or 20.9 times as bright. Seen on 4 good nights." The forecast's notice gives 3.3 too. That height rests on one estimate, which may be a slip.

### 8. A forecast's range drops its years, and reads as a year too short

**Input.** Log 12.0 on Q's six nights, with a reach of 12.5 and this table of a distant comet.

    2025-01-01  4  4
    2027-06-01  6  6

**Right.** The range is March 22, 2025 to July 23, 2026, which is what the forecast works out, and the page shows which years it means.

**Seen.** "Until about Jun 13, 2025 (Mar 22 to Jul 23)", which anyone would take for four months of 2025. With a table that ends at 7 au, it's "Until about May 2, 2025 (Mar 3 to Apr 3)", which seems to leave out its own date.

### For the owner to decide

- **Should the page warn when the table's rows are too far apart for a close pass?** It only warns of rows over 31 days apart. Give it a row every tenth day from March 1, with Earth at 0.83 0.51 0.19 0.19 0.51 and the Sun at 1.50 1.31 1.12 0.93 0.74. That comet passes at 0.1 au on March 26. Its quiet magnitudes are Mar 1 7.4, Mar 6 6.6, Mar 11 5.7, Mar 16 4.5, Mar 21 2.9, Mar 25 1.3, Mar 27 1.1 and Mar 31 2.1. The page confirms an outburst of 1.3 magnitudes on March 25 to 27, which is distance alone. With daily rows there's none.
- **Should "most used" count nights, and not estimates?** Log Q's first three nights, and then four estimates of 10.4 on January 20 in a second instrument. That one night makes it the reference, so the three nights are set aside, and the curve and the forecast go.
- **Should the red light cover the scroll bar?** On a desktop it stays gray, down the side of a red page.
