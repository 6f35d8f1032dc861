# Notes

## Open questions
The brief and the ticket are silent on this. It has the answer that the game uses today.

- **What if someone's own name is "Sam (blue)", in a race with two Sams?** It stays as it is, like any name that isn't shared, so only the cars' pictures tell them from the blue Sam.

## Rules that must always hold
1. Only the host starts the race, and it takes two to six cars.
2. Nobody joins a race that has started.
3. Nobody learns my exit until the race is over, and it never changes.
4. Nobody learns my real move, or whether it's a fib, until every driver who is still racing has chosen.
5. Nobody signals or chooses for me.
6. No move is chosen until everyone has signaled, and from then on no signal changes.
7. The move that I sealed can't be changed, and it's the one that's played, unless I retire first.
8. A move that differs from my signal costs one fib, and nothing else does. A third is refused.
9. A car advances one space, unless it aims for the same space as another, or for the space of a car that has stalled.
10. Two cars are never on the same space.
11. Only a driver who takes their own exit wins, and that ends the race. A result never changes.
12. Nobody retires for me. I'm towed only while the race is waiting for me, by a person who started in it, and only after a full minute's warning for that very turn. So I get two minutes at least.
13. A car moves only when a round is played, and the history tells just what happened.
14. Calling the tow truck moves no car, changes no signal or sealed move, and gives away no secret.
15. A driver who walks away can't stop the others from ending the race.

## Who may see and do what
- **A visitor** can read how to play, create an account and sign in.
- **Anyone who is signed in** can host a race. With a race's code they can watch it, or join it before it starts. They can't find a race without its code.
- **A watcher** sees the cars, the signals, who has chosen, and the moves and fibs of the rounds that are over. They can't call the tow truck or tow.
- **A driver** also sees their own exit and their own sealed move. They can leave before the start, or retire after it. While the race isn't waiting for them, they can call the tow truck and tow, even if they've retired, been towed or taken a wrong exit.
- **The host** is a driver who can also add robots, remove drivers and call the race off, all before the start.
- **Staff and admins** manage accounts. In a race they have no more rights than anyone else.

## Other rules
- A new race's code has twelve characters, which is too many to guess. It can be typed in either case, with or without spaces. Races that an earlier release gave a six-character code stay open to anyone who has it, though it can be guessed.
- The inner lane has 8 spaces, and the outer lane has 16. The exits are on the outer lane.
- An exit is taken by moving out from the outer space beside it. Whoever takes an exit that isn't theirs is out of the race.
- When cars in a race share a name, that race's screen follows it with the paint, as in "Sam (blue)", and in its title too. That includes robots, and names that differ only in case or in the spaces around them. The first screen uses the plain names.
- The cars start in a queue on the outer lane, and a random one is at the back.
- Each car is dealt an exit that's 7, 8 or 9 rounds away on a clear road, at random, and two drivers may have the same one.
- A driver can change their signal until the last one is in. A signal or a move has to follow the road.
- A fib is spent when its round is played, even if the car stalls.
- A driver may retire after sealing a move. That move is then never played, charged or shown to anyone else.
- Cars that are side by side can swap lanes without a clash.
- If several take their own exits in the same round, whoever has told the fewest fibs wins. If that's level too, they share the win.
- After 30 rounds the race ends in gridlock, with no winner.
- A driver who is left alone still has to take their exit to win. If no person is left on the road, the race ends with no winner.
- Nobody ever moves for a driver who doesn't answer, and nobody is towed automatically.
- The tow truck can be called once a minute has passed since the drivers were asked to signal or to choose. The call covers everyone whom the race is waiting for. From one minute after it, anyone who may call the truck may tow any of them who still hasn't taken their turn.
- A call ends when the last signal is in, the round is played or the race ends. Otherwise it lapses three minutes after it was made. Calling while one stands changes nothing.
- Everyone who is looking at the race sees who called the truck, and a countdown. A driver whom it's coming for is told so, wherever they've scrolled to.
- Robots signal and choose before any person does, and go only by what a person in their seat would know.
- The keys 1, 2, 3 and S work wherever the focus is on a race's screen, and do nothing while a dialog is open.
- The host can't leave the lobby, but can call the race off. Someone whom they remove can join again with the code.
- The first driver to ask for a rematch hosts it, and the others can join until it starts. Robots aren't carried over.
- The first screen lists a user's unfinished races and the last six to end. Its standings count every finished race that they drove in, and leave out robots.
- A race that has started is kept for good, however old it is. Nobody can open more than 500 races in 24 hours, not counting those that they've called off.
