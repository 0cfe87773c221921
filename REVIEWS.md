# Reviews

## January 9, 2027, of commit 0165d96

I read the rules and the views, and ran about 500,000 generated diaries through the analysis: quiet seasons, one wrong night, and outbursts followed as they fade. On the page I tried UT typed a key at a time, a two-digit year, a day that rounds into the next year, correcting a star, breaks, a held n, Undo, deleting a diary and opening its backup twice, a backup cut short, full storage, two tabs, odd headings, and random clicks. A diary of 1,000 nights opened and took an entry in 3 s. I found no panic, no data lost without a warning, nothing wrong with times in UT, and no claim that's false on the page.

There are four bugs, each seen on the page. Unless a case says otherwise, its diary has one instrument with a reach of 12, a clear sky, dates in 2025, and this table. Q is 10.5 10.4 10.3 10.2 10.1 10.0, on every fifth night from January 1.

    2025-01-01  2.0  2.0
    2025-05-01  1.2  1.3
    2026-05-01  5.0  5.0

### 1. One unusual night makes a confirmed outburst

**Input.** Log Jan 24 9.9, Jan 25 9.9, Feb 21 9.6, Feb 24 9.4, Feb 27 9.5, Apr 24 7.5, Apr 28 7.5, May 11 8.1 and May 13 8.2. All nine are "Ordinary", within 0.22 of the curve. H is 5.9, n is 4.2, and it's visible until August 26. Now add Mar 28 7.6, which is a magnitude too bright.

**Right.** March 28 is unconfirmed, and there's no outburst. SPEC.md says that one unusual night alone is never called a confirmed outburst, and no other night here is unusual without it.

**Seen.** "Apr 24 – May 13, 2025, Confirmed outburst … Seen on 4 good nights", and the notice that the comet is in outburst. H is 7.4, n is 1.7, and it's visible until October 26, marked as doubtful.

Two more, which get no warning of a low n:
- Feb 17 10.0, Feb 28 9.8, Mar 2 9.7, Mar 5 9.7, Apr 5 8.9, Apr 7 8.3, Apr 14 8.4 and Apr 16 8.4 are all "Ordinary". Adding Apr 6 7.2 gives a confirmed outburst of April 6 to 7.
- A faint night does it too. Jan 20 10.6, Feb 18 10.1, Feb 22 10.0, Apr 9 8.3, Apr 14 8.3, Apr 16 8.4, Apr 19 8.2 and Apr 24 8.2 are all "Ordinary", and it's visible until August 4. Adding Apr 4 9.4 gives a confirmed outburst of April 9 to 24, and September 11.

It's rare: 53 of 400,000 generated diaries of 5 to 10 nights, each with one wrong night. Most of those that I looked at had a gap of about a month.

### 2. Finding the comet far too faint takes away the forecast's warning

**Input.** To Q, add a second instrument with a reach of 14. On February 1, miss the comet in the first instrument, though a star of 12.0 showed. The forecast warns that it wasn't seen when it should have been. Then find it in the second instrument: 12.5 that same night, 12.8 on February 6, 13.1 on February 11 and 13.4 on February 16.

**Right.** The forecast goes on warning. README.md says that it does when the latest nights, or a miss in a clear sky, disagree with the curve. Here both do, by 2.6 to 3.9 magnitudes, which no offset explains. Turning to a larger instrument is just what an observer does when a comet breaks up.

**Seen.** The warning goes as soon as 12.5 is saved, and none comes back. "Latest estimate" is 13.40, and the instrument that reaches 12 and missed the comet is told "Until about Sep 1, 2025 (Aug 12 to Oct 24)". Only the second instrument's date is called rough. Without the miss there's no warning either.

### 3. A heading after "#" can be passed over, which exchanges the distances

**Input.** Give Q this table, which has the Sun first. Its heading is "date, distance from the Sun, distance from Earth".

    # 日付 日心距離 地心距離
    2025-01-01 2.0 1.2
    2025-02-01 1.8 1.1
    2025-03-01 1.8 1.5
    2025-04-01 1.9 2.1
    2025-05-01 2.1 2.7
    2025-06-01 2.4 3.2

**Right.** H is 7.2 and it's visible until April 15, as it is without the "#". Or else the table is refused. README.md says that a heading may put the Sun first, and that an unclear one is refused.

**Seen.** It's accepted with Earth first. H is 8.2, and it's visible until March 13. The only sign is the preview's "It starts 2.0000 au from Earth". `# UT r delta` and `# date Sonne Erde` do the same.

### 4. The last night of its fading withdraws an outburst of 2.5 magnitudes

**Input.** Log May 11 7.7, May 15 7.8, May 18 7.9, May 25 8.3, May 29 8.4, Jun 11 8.7, Jun 17 6.5, Jun 23 8.3, Jun 25 8.6 and Jul 2 9.1. June 17 to 25 is a confirmed outburst of 2.5 magnitudes, seen on 3 good nights. n is 2.8, and it's visible until October 30. Now add Jul 7 9.5, when it's back on that curve.

**Right.** The outburst stays, and its nights don't shape n. README.md promises that of more nights of a fading, and excepts only small outbursts.

**Seen.** June 17 is "Unconfirmed … No second good night backed it up". n is 1.9, and it's visible until December 23, marked as doubtful.

Likewise Mar 29 8.4, Apr 1 8.3, Apr 7 8.2, Apr 12 5.9, Apr 19 7.1, Apr 23 7.2 and Apr 28 7.4 have a confirmed outburst of 2.1. May 2 7.6 withdraws it, and May 6 7.8 brings it back. This is rare too: 3 of 25,000 generated outbursts of 2 to 5 magnitudes that had three bright nights, all of them quick to fade.

### For the owner to decide

These are limits that README.md names, or that follow from its rules, and that could hurt an observer.

- **Should one night be able to get two dates?** On a device set to UT, Q with 8.0 at both 12:00 and 16:00 UT on January 31 has a confirmed outburst of January 30 to 31. In Japan those are 21:00 and 01:00 of one night, and an observer may well keep his laptop on UT. Giving the small hours today's date, after 15:00, does the same.
- **Should each stretch have its own reference instrument?** Give Q a break on February 1, and log every fifth night from February 5 in a second instrument only. After six nights the last stretch has no good night and no forecast. The seventh gives it a curve, and takes away the first stretch's.
- **Should the page promise that a second bright night "would confirm it"?** It says so after Feb 24 9.3, Feb 28 9.1, Mar 2 9.2, Mar 8 8.9, Mar 12 8.9 and Apr 10 7.1. Adding Apr 13 7.0 instead makes both nights "Ordinary", with an n of 9.5.
- **Should several unconfirmed nights in a row put a warning on the forecast?** Q with Feb 6 7.8, Feb 17 7.6, Feb 28 7.4 and Mar 11 7.2 has been nearly 2 magnitudes above its curve for a month, and its dates have no notice.
- **Should a title decide the order of the distances?** With no other heading, the line "Distances from the Sun and Earth" puts the Sun first, but the same line after "#" doesn't.
- **Should a tab save again after a failed save?** If another tab saves meanwhile, it doesn't, even once there's room, and it doesn't show the other's entry. It does go on saying to download a backup.
