# Notes

## Open questions
There are none.

## Rules that must always hold
1. Only the host starts a single race, or a cup's first. Every race takes two to six cars.
2. Nobody joins a race or a cup that has started.
3. Nobody learns my exit until the race is over, and it never changes. So until then there's no running order either, since a car's rounds to go would name its exit.
4. Nobody learns my real move, or whether it's a fib, until every driver who is still racing has chosen.
5. Nobody signals, chooses or retires for me.
6. No move is chosen until everyone has signaled, and from then on no signal changes.
7. The move that I sealed can't be changed, and it's the one that's played, unless I retire first.
8. A move that differs from my signal costs one fib, and nothing else does. A third is refused.
9. A car advances one space, unless it aims for the same space as another, or for the space of a car that has stalled.
10. Two cars are never on the same space.
11. Only a driver who takes their own exit wins, and that ends the race. A result never changes.
12. I'm towed only while the race is waiting for me, by a person who started in it or is in its cup's field, and only after a full minute's warning for that very turn. So I get two minutes at least.
13. A car moves only when a round is played, and the history tells just what happened.
14. Calling the tow truck moves no car, changes no signal or sealed move, and gives away no secret.
15. Nobody who walks away, even the host, can stop the others from ending the race, or stop anyone in the field from finishing the cup, even someone who is sitting out.
16. My total is exactly what the cup's finished races gave me, each counted once, and points never change.
17. Nobody says "Ready" for me, and I'm left out only if I'm not ready after a full minute's countdown for that race.
18. While I'm looking at any race of my cup, I see any countdown to my being towed or left out, wherever I've scrolled. No warning gives away a secret.
19. A round's running order tells just how the cars stood after it, and changes no result and no points.
20. On a phone of 360 by 640 or more, I can take my whole turn without scrolling, from the moment that the race starts, unless a notice about the truck is showing.

## Other rules

### Who may see and do what
- **A visitor** can read how to play, create an account and sign in.
- **Anyone who is signed in** can host a race. With a race's code they can watch it, or join it before it starts. The code of any of a cup's races leads to the others. They can't find a race without a code.
- **A watcher** sees the cars, the signals, who has chosen, and the moves and fibs of the rounds that are over. Once the race is over they see the exits.
- **A driver** also sees their own exit and their own sealed move. They can leave before the start, or retire after it.
- **The host** is a driver who can also pick a single race or a cup, add robots, remove drivers and call the race off, all before the start. They can't leave the lobby. Someone whom they remove can join again with the code.
- **A person in a cup's field** who is sitting a race out is a watcher of it, except that they can use the tow truck.
- **Staff and admins** have no more rights in a race than anyone else.

### A race
- A new race's code has twelve characters, which is too many to guess. It can be typed in either case, with or without spaces.
- The inner lane has 8 spaces, and the outer lane has 16. The exits are on the outer lane.
- The cars start in a queue on the outer lane. In a single race, or a cup's first, a random one is at the back.
- Each car is dealt an exit that's 7, 8 or 9 rounds away on a clear road, at random, and two drivers may have the same one.
- An exit is taken by moving out from the outer space beside it. Whoever takes an exit that isn't theirs is out of the race.
- A driver can change their signal until the last one is in. A signal or a move has to follow the road.
- Robots signal and choose before any person does, and go only by what a person in their seat would know.
- A fib is spent when its round is played, even if the car stalls.
- A driver may retire after sealing a move. That move is then never played, charged or shown to anyone else.
- Cars that are side by side can swap lanes without a clash.
- If several take their own exits in the same round, whoever has told the fewest fibs wins. If that's level too, they share the win.
- After 30 rounds the race ends in gridlock, with no winner.
- A driver who is left alone still has to take their exit to win. If no person is left on the road, the race ends with no winner.
- The first driver to ask for a rematch hosts it, and the others can join until it starts. Robots aren't carried over.
- A race that has started is kept for good. Nobody can open more than 500 races in 24 hours, not counting those that they've called off. A cup counts as one, for its host.

### The tow truck
- Nobody ever moves for a driver who doesn't answer, and nobody is towed automatically.
- The truck can be called once a minute has passed since the drivers were asked to signal or to choose. The call covers everyone whom the race is waiting for.
- The people in rule 12 can call it and tow while the race isn't waiting for them, even if they've retired, been towed or taken a wrong exit.
- From one minute after a call, they may tow anyone whom it covers and who still hasn't taken their turn.
- A call ends when the last signal is in, the round is played or the race ends. Otherwise it lapses three minutes after it was made. Calling while one stands changes nothing.

### Cups
- A single race is the default, and has no points. Everyone in the lobby sees what the host has picked, and it's fixed at the start. The cars that start a cup, robots included, are its field, and keep their names and paints.
- When a cup's race ends, its cars are placed, even if nobody won. First come those who got home, by fewest fibs. Then come those still on the road, by fewest rounds to their own exit on a clear road, and then by fewest fibs. Those who retired, were towed or took a wrong exit are last, and level.
- A car scores a point for each car placed strictly behind it, and each winner scores two more. A car that sits a race out isn't placed in it, and scores nothing.
- After each race but the last, the people in the field are offered "Ready" in place of a rematch. It can't be taken back, saying it again changes nothing, and it counts only for the race that comes next. Robots are always ready. Everyone sees who is missing, and once nobody is, the next race starts.
- The first "Ready" starts the countdown of rule 17, which never lapses. After it, any person who is ready may start without the rest, who keep their points and are waited for again before the next race. If only one car would start, its driver may end the cup instead, as it stands. Neither happens automatically.
- Each later race deals the exits afresh and gives everyone two fibs. Its grid goes by points alone, with the leader at the back and level cars in random order.
- The champion has the most points. A tie goes to the most races won, then to the most points in the last race run, and is otherwise shared. A robot can be champion.
- A cup's rematch is a lobby set to the same length. Anyone in the field can ask for it once the cup is over, even if they sat out the last race.

### The running order
- Each round in a finished race's log has a running order, for everyone who can see the race. While the race is under way, the log says that the order is to come.
- It's how a cup would place the cars as they stood just after that round, counting the fibs told up to then. Level cars share a position, as in "=1", and are listed in the order that they joined.
- It gives each car's position, its paint and name, and its rounds to go on a clear road, or "home" or "out".
- A car that takes a wrong exit is out from that round. One that retires or is towed is out from the first round that it didn't drive, so the last round's order can differ from the result.
- While a round is replayed, its order is shown with the roundabout, and both are in view together, on a phone and beside a warning too.

### Warnings
- Everyone who is looking at a race sees who called the truck for it, and its countdown. Between a cup's races, everyone sees the countdown to the next.
- The warning of rule 18 stays until it's answered or its threat has passed, and doesn't scroll the page. Someone who isn't ready has "Ready" in it. A driver who is about to be towed, and is looking at an earlier race, has a link in it to the one that's waiting, and isn't taken there automatically. Nobody else is told of the truck on an earlier race.
- A dialog can hide that warning, so it's repeated by a toast, for ten seconds, over each dialog that's open or that they open.

### A race's screen
- When cars share a name, the screen follows it with the paint, as in "Sam (blue)", and in its title too. That includes robots, and names that differ only in case or in the spaces around them. In a cup it goes by the whole field, whoever sits out.
- A mask shows only for a fib that's left, in high contrast too. A spent one is an empty ring.
- The keys 1, 2, 3 and S work wherever the focus is, and do nothing while a dialog is open. On a wider screen each move shows its key.
- When a race starts, everyone who is looking at its lobby is scrolled to the top, where the whole roundabout is in view. Signals and rounds don't scroll the page.
- When a cup's later race starts, everyone who is looking at the result before it is taken there. Someone who is looking at an earlier race is taken there only if they're driving in it.
- Each of a cup's races says which it is, and shows the table as it stands now, in the order that would decide the champion. Its result says why each car placed where it did, and the last one celebrates the champion.
- A whole turn, in rule 20, is the roundabout, my exit, my moves, my rivals' fibs and the button that seals.
- On a phone that's on its side, the roundabout stays put beside the panels. On any small screen its signs are larger, and a forecast that's too long for one line is cut short.

### The first screen
- It lists a user's unfinished races and the last six to end, with plain names that have no paint after them.
- It lists a cup once, leading to its latest race, for everyone in its field. A cup is unfinished until it has a champion, and between races it's my turn until I'm ready.
- Its standings count every finished race that the user drove in, and the cups won among the finished cups that they were in. A shared cup counts for each champion. Robots are left out.
