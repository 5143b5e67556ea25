# Notes

## Rules that always hold
Where a rule begins in bold, that part must always hold, and the rest is how it works today.

### Who may see and do what
- A visitor can read how to play, join and sign in. Anyone signed in can start an outing, or join one with its code. To them, no other outing, ride or tour exists. That goes for staff and admins too, who only look after accounts.
- A friend in an outing sees who is in it, its stars and its board, and can watch its rides: how far each has got, what the child did, what the child saw on looking back, and how it ended.
- Whoever starts an outing is its host, may ride too, and can't leave. Only the host sees or changes its code, pairs friends for a ride or a tour, removes a friend or deletes the outing. Hosting shows them nothing more of a ride.
- Only the parent holds on or lets go. Until the ride is over, only they see the bumps, their breath and the count of stretches ridden alone.
- Only the child pedals, steadies or looks back. Until the ride is over, only they see their balance.
- A past hold or letting go is displayed only if the child looked back on that stretch, even to the parent. The one exception is the replay, which shows everything. Only the two riders see it, and only once the ride is over.
- Only its riders or the host can call a ride off, or stop a tour. Only its riders can say that they're ready.
- Stars, including those that a ride can still earn, and the board tell nobody anything about a ride that they couldn't already see.

### The outing
- The host is always in their outing, and so are both riders of a ride or a tour that's under way.
- A ride, what was called out on it, and a tour are kept for as long as their outing is, and are deleted with it.
- **Only an outing's latest code lets anyone in.** The host can get a new one at any time, and is asked first. The old code and its link are then refused as any wrong code is, and everyone who has joined stays.
- **No two people in an outing have the same number, and nobody's number changes while they're in it.** The host is 1, and whoever joins gets the lowest that's free, so someone who comes back may get another. Joining again while you're in changes nothing. An outing from before there were numbers gets them in the order that its friends joined. Numbers are shown in "Who's here", and when the host pairs or removes a friend.
- **No person's or outing's name changes the order of any words but its own.** A name is any text, saved as it's given, so two may look alike, or show nothing. It's drawn without any invisible direction marks, and with a space for a line break or another control character. A Hebrew or Arabic name reads from right to left.
- **Once someone has gone from an outing, nothing that they do, short of rejoining, changes what its friends see there.** Its rides, replays and board show the name that they had when they went, or "Former friend" if they went before those names were kept. If they come back, their current name shows again.
- **After a start, the pairing form starts nothing more until the host has picked both riders.** A newly opened form offers the first two who are free, and the next who is free stands in for a pick who leaves or becomes busy. Once the host has pressed "Start the ride" or "Start a tour", even in vain, such a place is empty instead, until its pick is free again. A start empties Parent and Child, keeps the path, and tells the host in a toast who has begun. A refused one keeps the picks. While a place is empty, neither button starts anything, and the form says who is still to be picked.

### The ride
- A ride has two different friends from one outing, and a path of twelve stretches. None of that changes once it has begun.
- Nobody else learns what you chose until you have both chosen, and you can't take a choice back.
- A stretch is ridden only when both have chosen, and what happened on it is never rewritten. Nothing more happens on a ride that's over.
- Looking back always costs balance, and always shows the truth.
- The parent never holds on more than five times. A bump never costs balance while they do, and any hold resets the count of stretches ridden alone.
- The pair win exactly when they finish all twelve stretches upright, with a count of three or more. So the stretches alone are the last three.
- **The number of stars that someone is shown a ride can still earn never rises, and the ride never earns more.** A ride under way shows it on its page and its cards, as "Up to 5 stars".
  - It goes by the stretches that have been ridden, and assumes that the child stays upright. It counts only the holds that the viewer knows of: all of them for the parent, and for anyone else those that the child looked back at.
  - It's 0, or "No stars this time", after a hold on any of the last three stretches. Otherwise it's 3, plus the look-back stars in hand, plus as many more as can still be got. Each of those needs a stretch of its own, no later than 9, and seeing a hold also needs breath for one.
  - Unless it's 0, the ride's page follows it with "See a hold" and "See a letting go", each marked "Done", "By stretch 9" or "Missed". With one stretch left for two stars, both say "By stretch 9". From 360 pixels wide, all of that takes three lines at most, with none of it off the side.

### The tour
- In one outing, nobody is on two rides or two tours at once, or on a tour and a ride outside it. They're on a tour from its start to its end, between rides too.
- Without the host, riders can start only the next ride of their own tour, once, and only when both are ready for it.
- A Ready can't be taken back, and a ride that has begun is never swapped for another.
- A tour is finished when its sixth ride is over, unless it was stopped. One that has ended keeps its stars, and never resumes.

## Other rules

### Outings
- "Who's here" is in the order that friends joined, and marks your own row "You".
- Leaving an outing, or being removed, calls off your ride there and stops your tour, and you no longer see its replays. A removal also changes the code, even if you've only just left. Leaving doesn't, so you can come back with it.
- You can be in up to 100 outings, and those that you host can keep up to 5,000 rides among them. Past that you have to leave or delete one before you add more. A tour's rides count as each one starts. A Ready that would start one too many is refused with the reason, and can be sent again later.
- Someone whose account is disabled is still listed in their outings, and can be paired. If they're the host, the code still works and tours go on, but nobody can do what only the host may.

### Rides
- Balance starts at 10, which is also its most, and the child falls at 0. A fall ends the ride, even on the last stretch.
- Pebbles jolt by 1, a tree root by 2 and a pothole by 3. About one stretch in four also has a wobble of the child's own, of 1 to 3, which nobody sees coming. The child feels the larger of the two. A hold stops only the bump, so a child can fall while held.
- Every move covers one stretch. Pedalling costs the jolt. Steadying wins back 2 if there's no jolt, and otherwise costs twice the jolt. Looking back costs the jolt and 1 more, and shows the parent's grip on that same stretch.
- Each ride has its path's bumps in a new order, and can be won by perfect play.
- A parent who is out of breath still has to choose to let go, so the child can't tell. A hold on the last three stretches is allowed, after a warning, and the ride goes on to its end.
- There's no time limit on a choice. A ride's tab says "Your turn" in its title, even while it's hidden.
- In the trail, a hold is a fist on a solid block, and a letting go is open lines of wind, so neither relies on color. The parent's buttons and the rules use the same two drawings.
- A ride can be called off at any time. It still has a replay, without any choice that was still sealed, and doesn't count in the outing's tally.
- For 0.7 seconds after any ride ends, a tap on a rider's page of it presses nothing.
- Any won ride earns 3 stars, 1 more if the child looked back on any of stretches 1 to 9 and saw a hold, and 1 more if they saw a letting go on any of those. Any other ending earns 0, and a ride under way has none.

### Calls
- Each rider can call out one of four fixed lines on each stretch, which everyone hears at once. From 360 pixels wide, all four are in view without scrolling sideways. The replay counts "I've got you!" on a stretch where the parent let go as a white lie.
- A call's bubble lasts through the next stretch, drawn as an older call, unless that rider calls again. For as long as it does, the other rider also has the call just above their choices, after its caller's name, which is cut short if it's long. That never covers or moves the choices, and a screen reader says only the bubble.

### Tours
- A tour is six ordinary rides, each on a newly drawn course: Duck Pond Loop twice, Orchard Lane twice, then Old Quarry Road twice, whichever path the form has chosen. The chosen parent is the parent on rides 1, 3 and 5. A ride that's lost or called off is spent, and the tour goes on. Each of its rides shows the whole tour's stars as they stand now.
- A Ready is for one ride, and is refused until the ride before it is over, and once the tour has ended. One that's repeated, or is for a ride that has already begun, changes nothing. Everyone in the outing can see who is ready.
- The second Ready takes both riders to the next ride, if they're on the last one's page or replay, even in a hidden tab. Nobody else is moved, and nor is a rider who opens an earlier ride later.
- Once a tour's ride is over, its riders have the tour's panel under the picture, just above how the ride ended. As it ends, their page scrolls there. From 360 by 640 pixels up, they then see how it ended, the Ready button and who is ready, or after the sixth ride, the total and "See the board".
- Stopping a tour asks first, and calls off its ride if one is under way. It's then stopped and not finished, even on its sixth ride.
- The board has the tours under way, oldest first, then the finished ones, most stars first, then the stopped ones, latest started first. Only a finished tour has a place. Equal totals share one, as in 1, 2, 2, 4, and the earlier to finish is listed first. A long board, or a long "Past rides", is in pages.
