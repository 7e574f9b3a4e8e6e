# Notes

## Open questions about the spec
- The spec gives no file format, so README.md defines one.
- It doesn't say what "the greediest route" is. Here it's the widest path that only follows pipes forward.
- It doesn't say whether a student chooses how much to push. Here a push always sends all that its path has room for.
- Several cuts can limit the total equally. The one shown is the one nearest the source.
- Should two names that look alike be refused? Here names are compared exactly, so a file that declares É both as one character and as two has two junctions that can't be told apart.
- Should `note` and `title` be refused as names? Here they're allowed, so a mistyped pipe out of such a junction, like `note ->T 3`, is read as a note or a title.
- Should "Greed is stuck" be said only of pushes that g found? Here it's said whenever no forward path is left, even if a student chose the paths and g would have done better.
- Must the cut's two sides be clear without color? Here its pipes are, but a junction whose bar is too short for a █ or a ▒ shows its side only by color.
- How small is "a small network"? Here there's no limit. Each push keeps a copy of the network for undo, so 2,000 pushes through 2,000 pipes take 130 MB.

## What must always hold
1. No pipe carries more than its capacity, or less than nothing.
2. Every junction between the source and the sink passes on exactly what it receives.
3. The run ends only when the flow equals the capacity of the displayed cut, and then no flow could be larger.
4. Until the run ends there's a path to push along, whatever was chosen before, and every push raises the total.
5. The spare pane tells the truth: each pipe offers its unused capacity forward, and what it carries backward.
6. The network on the screen is the one in the teacher's file. A file with a mistake is refused, and never guessed at.

## Other rules that a user would notice
- A path never visits a junction twice, and stops at the sink.
- A pipe from a junction to itself is refused, and so is one that names a junction that wasn't declared.
- A comment is a whole line that begins with #. Several `note` lines are joined, and a file with no title is known by its name.
- Lines end with LF or CR LF. Any other line break between two words is refused, even in a comment, since it could hide a pipe. So is a name with a control character, and a file that isn't UTF-8.
- If any file has a mistake, the program names the first such file and one mistake in it, and exits with 1 before it opens the screen. Mistakes in pipes are found last.
- If a path or the list of the cut's pipes doesn't fit below the panes, it scrolls together with the pushes. The end of the path, or the cut's capacity, is shown first.
- A number or a name that runs past a pane's edge has … at that edge.
- On a terminal with fewer than 12 rows, the panes may be empty.
- A network with no way through is finished from the start, with a flow of 0.
- When greed is stuck, g clears the path, and the words say why.
- Automatic play is greedy until greed is stuck or something has been taken back, and uses shortest paths from then on. Any command that works on the run pauses it, and so does the help. It waits while another network is shown.
- Each network keeps its run while another is shown. Nothing is saved at the end.
- The same file is always laid out in the same way.
