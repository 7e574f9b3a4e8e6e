# Reviews

## 2027-01-06, at 266c8c6
No bug was found.

### What was tried
All of it was on the built program, in tmux, read as text. Colors weren't looked at.
- 4,920 random keys on 41 random networks, with 216 pushes (47 typed) and 232 changes of capacity. After each key, the flow pane's numbers, the total, the verdict and what Enter would push agreed with a separate model and a brute-force cut.
- Typed amounts: 0, zeros in front, one too many, 25 digits, and taking flow back. Also during automatic play, behind the help, the question and another network, and with one file loaded twice.
- Pushing, rerouting and undoing with capacities that add up to 2^63 - 1. Parallel pipes, pipes into the source and out of the sink, and no pipes.
- 32 odd files: cut short, doubled, with other line ends or encodings, and with notes that look like pipes. A file through a link, from a pipe, and replaced while in use. Names that are wide, emoji or digits.
- Small screens, the help on one, and undoing or restarting with the list scrolled up.
- A chain of 10,000 junctions, where g takes 5 s. 2,000 typed pushes through 2,000 pipes, which take 4 s and 130 MB.

### For the owner to decide
NOTES.md names the first five. Each was seen, and the worst come first.
1. **Should names that look alike be refused?** Declare É once as one character and once as two, with `S -> É 3` to one and `É -> T 3` from the other. The file opens as finished at 0, with `No pipes lead from S to T`.
2. **Should `junctions` be refused as a name?** After `junctions junctions` and `S -> junctions 3`, the mistyped pipe `junctions -T 3` is accepted as two more junctions. The answer is then 0, where 3 was meant.
3. **Should r and o ask first, or be undone by u?** One stray key loses the class's list of pushes, and o loses its changes too. r is next to e, and o is next to p, 9 and 0.
4. **Should a long reroute say that it's working?** With 1,000 junctions and about 10,000 pipes of random capacities up to 100,000, narrowing a full `S -> T 100000000` to 0 took 40 s. With 100 junctions it was done at once.
5. **Must a junction's side of the cut be clear without color?** With just `S -> A 3` and `A -> T 2`, no bar has a █ or a ▒ at the end. The cut's pipe is still clear.
6. **Should a point or a minus sign be refused in a typed number?** They're skipped. With `S -> T 30`, g and `2.5` push 25, and e and `1.5` set a capacity of 15. `-1` is read as 1. The words do show that number before Enter. In a file, `1.5` and `-1` are refused.
7. **Should these keys work?** A pasted amount is ignored, so Enter would push all that fits. So are a Backspace that the terminal sends as Ctrl-H, and the keypad's Enter as tmux sends it.
8. **May a note begin with an arrow?** `note -> marks a pipe` is refused with `a pipe is written like A -> B 5`. README.md doesn't mention that limit.
9. **How small a screen has to show the words?** NOTES.md says that they still work when the panes have no room. At 20 by 5, 40 by 4 and 80 by 3, the line that asks for a taller terminal leaves them no row.

## 2027-01-06, at 72aa80e
No bug was found. This review looked where the one above didn't.

### What was tried
All of it was on the built program, in tmux. Colors were read from their escape codes.
- 24 random networks of 9 to 22 junctions, each run to its end, in 233 rounds of keys. After each round, no pipe was over its capacity, every junction balanced, and the spare pane's numbers matched the flow pane's. No pipe was red until the end, when the red ones cut off the sink and added up to the total.
- Resizing during those runs, from 40 by 16 to 700 by 190. The selected step was highlighted and in sight on all 868 screens that were checked. A run also survived keys pressed at 1 by 1, 2 by 50 and 300 by 2.
- Wide names cut by a pane's edge, on 160 screens. A long title and a long note, with escape codes in them.
- Several keys in one burst, commands behind the help, and pushing with the list scrolled up.
- Ctrl-Z and `fg`, Ctrl-C during a slow beat, and SIGTERM, SIGHUP and SIGINT during automatic play. No terminal, piped input or output, `NO_COLOR`, `LC_ALL=C` and three other values of `TERM`.
- Broad networks: a matching of 200 by 200 and a grid of 100 by 100, each with about 40,000 pipes, and a cut of 5,000 pipes. Each opened, and answered each key that was tried, within a second.

### For the owner to decide
These go on from the nine above, which are still open. Each was seen, and the worst come first.

10. **Should q ask first?** It quits at once, even in e's question, and every network's run is lost. It's next to 1 and 2, which now type amounts, and to a.
11. **Should a note that ends with a pipe be refused?** If two lines are joined by mistake, as in `note Try this. S -> A 3`, that pipe is part of the note. With `A -> T 3` as the only other pipe, the file opens as finished at 0. The note is shown.
12. **Should a loop go on flowing once nothing feeds it?** Give S→A, A→B, B→T, S→B, B→A and A→T a capacity of 1 each. Push along S → A → B → T and S → B → A → T, and narrow S→A and S→B to 0. The total is 0, but A→B and B→A still show 1/1. Every rule holds, though a class may be puzzled.
13. **Should a matching be drawn in two columns?** With five people who can each do all of five jobs, the jobs are spread over several columns, and pipes cross bars. Lesson 3 does get two columns.
14. **Should letters work with Caps Lock on?** G, F, U, E and Q do nothing, and nothing says why.
15. **Should piped input get a clearer refusal?** On a terminal, `echo g | tmp/main` says `can't use the terminal: the path or the operation is invalid`.

## The owner's answers, 2027-01-07
Points 3, 6, 10 and 11 are fixed, and so are the paste and Ctrl-H in point 7. The other points stay as built.
