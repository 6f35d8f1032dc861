# Reviews

## 2027-01-08, at bfac834
I found no wrong move, order, result or score, no leak of a secret and no lost data. There are four small bugs, all in what the page shows.

**What I tried,** on the built server, with the page in Chromium:
- 350 random races of two to six cars, including 78 cups and 7 gridlocks, with robots, fibs, retirements, calls sent together and the server killed between races. Every stall, winner, grid and cup table agreed with a model of my own, and so did the page's running order for all 3,841 rounds.
- The ticket's case 6 in real time, with a stranger and an outage.
- A lobby, a race under way and a finished race, all saved by the build at bd93ace and opened by this one.
- Replays on screens from 360 to 1280 wide, Back through a cup on a slow network, a dialog left open as a race ends, odd names, a repeated call, and 500 races in one account.

### Bugs, worst first
1. **On a phone, a race starts with the roundabout scrolled out of sight.**
   - Input: at 390 by 800, press "Host a race", "Add a robot" five times, and "Start the race". Those buttons can only be reached by scrolling down.
   - Right: the roundabout is in view. NOTES.md says "On a phone, a driver sees the roundabout, their three moves and their rivals' fibs without scrolling."
   - Seen: the page stays 282 pixels down, so only the bottom quarter of the board shows, with part of one car. It stays there until the driver scrolls. A guest who scrolled to "Join this race" loses half of the board. At 375 by 667, host and guest see next to none of it. Fewer cars hide less, and a cup's later races start in view.
2. **In a running order, two drivers of the same name can lose the paint that follows it.**
   - Input: two people called Christopher play a round and retire. Open the race at 1280 by 800.
   - Right: "Christopher (red)" and "Christopher (blue)", as in the list of drivers just above. NOTES.md says that a race's screen follows a shared name with the paint.
   - Seen: both lines of the log's order read "Christopher…", so only the icon's color tells them apart. A replay's order cuts longer names in the same way.
3. **One driver's name can turn the log backwards for everyone.**
   - Input: someone joins under the name "Ann" with U+202E, the right-to-left override, in front of it. In round 1 she and Bo signal to stay in lane, and both move in.
   - Right: the name is refused, or the rest of the log can still be read. What it says of Bo isn't hers to change.
   - Seen: the whole entry is reversed, as in ".dehsalc oB dna nnA", and so is "Bo fibbed". Hebrew names are fine.
4. **The page is too wide for a phone of 320 pixels.**
   - Input: open a race between Ann and Bo at 320 by 568.
   - Right: it fits the screen, as it does at 360.
   - Seen: the page is 334 wide, so it slides sideways, and "Sign out" is half cut off.

### For the owner to decide
I saw each of these. The rules allow them or don't say, but they could hurt a player.
- **An outage uses up a warning,** as README.md says. Ann called the truck in one race and said "Ready" in a cup of five, and the server was then down for 62 seconds. As soon as it was back she could tow Bo, and end the cup after its first race. He'd had no chance to answer either.
- **A driver who is looking back at an earlier race of the cup isn't warned.** In race 2, Ann opened "Race 1", where its running orders are. Bo called the truck and towed her a minute later, and nothing on her screen changed.
- **Someone who is sitting out isn't told on the first screen that the race is stuck.** It's listed like any race in round 1, and they have to open it to find the truck.
- **There's no running order until a race is over,** which is the open question in NOTES.md. I agree that showing it sooner would give the exits away.
- **Two cars can still look as if they have the same name.** Two Sams and a "Sam (blue)" give two cars called "Sam (blue)", as NOTES.md allows. Nor is the paint added for "Sam Lee" with one space and with two, or for "Sam" with and without a zero-width space.
- **Old six-character codes still work,** as NOTES.md says. A stranger who had one could read a finished race, and join an old lobby.
- **On a short phone, the board and "Seal my move" don't fit together.** At 375 by 667, with the page at its top, the moves are cut off at the bottom and the button is below them. NOTES.md doesn't say how small a phone may be.

## 2027-01-08, at a08de15
A second look at the same code, where the review above didn't go. I found no wrong result, no leak and no lost data. There are two more small bugs, both in what the page shows.

**What I tried,** on the built server, with the page in Chromium:
- Accounts: joining from a race's link, joining while invited, using a link twice, staff acting above their rank, and a call from another site. In the middle of a turn: a changed password, a disabled account, someone else signing in, and Back after signing out.
- Saved data: 12 kills while six races were being played, which lost no answered move, and a data folder reached through a link. A journal that's cut short, damaged or missing is refused at start-up, and a second server on the same folder waits.
- Four friends who each host a day's limit of cups of five, which is 10,000 races for each. Their list of races and their standings took 50 ms or less, and others' play stayed quick.
- One driver on two devices with a question left open, "End the cup" left open as the next race starts, a full rematch, double clicks, fast changes of signal, other keyboards, tablets, phones on their side, dark mode, high contrast and reduced motion.
- Not backups: `stet deploy docker`, which adds out/backup, doesn't run with this copy of Stet. `stet release` passes.

### Bugs, worst first
1. **On a phone that's on its side, a driver can't see the whole roundabout, or see it with their moves.**
   - Input: open round 1 of a race of three, as a driver, at 844 by 390. It's the same at 800 by 360 and 667 by 375.
   - Right: both are in view, as they are at 932 by 430. NOTES.md says "On a phone, a driver sees the roundabout, their three moves and their rivals' fibs without scrolling."
   - Seen: the board is 552 pixels high, so it never fits. The page opens on its top half, with at most a part of one car in view. The moves start 814 pixels down, so each turn means scrolling between the cars and the buttons.
2. **In high contrast, spent fibs look unspent.**
   - Input: turn on a high-contrast theme (`forced-colors: active`), and open a race in which Di has told both of her fibs and Ed has told one.
   - Right: no mask beside Di and one beside Ed, as in light and dark mode. A bluff depends on that count.
   - Seen: each has two masks. The spent ones differ only by a dashed ring, which makes them stand out more than the one that's left.

### For the owner to decide
I saw each of these. The rules allow them or don't say, but they could hurt a player.
- **Someone who is reading the log misses the countdown to the next race.** After race 1 of a cup of five, Ed scrolled down to its nine running orders. Di said "Ready", and ended the cup a minute later. The countdown was above the top of his window throughout, at 1280 by 800 and at 390 by 800. NOTES.md says that "everyone sees" it, but promises that wherever they've scrolled only for the tow truck.
- **A press just after a page first loads is lost, with no notice.** On a link of 400 kbit/s with 400 ms of delay, the buttons show two to three seconds before they work. "Host a race", "Join this race", a signal, "Seal my move" and "Watch the replay" all did nothing then. At 1.6 Mbit/s it's under a second. `stet doc WEB.rendering` says that such a press may be dropped.
- **The keys depend on the keyboard's layout.** With a Russian one, the key that seals does nothing. With a French or a Czech one, the top row's 1, 2 and 3 need Shift. And after Enter on "Seal my move" ends a round, Tab goes to the log, past the next round's moves.
- **A full rematch is still offered.** Ann asked for one and added five robots. Bo, who drove in the last race, was shown "Join the rematch", which only said that it was full. It didn't take him there to watch, and he couldn't open another from that result until hers had started.
