# Notes

## Open questions about the spec
None.

## What must always hold
1. No pipe carries more than the capacity shown, or less than nothing.
2. Every junction between the source and the sink passes on exactly what it receives. Nothing flows into the source or out of the sink.
3. The run ends only when the flow equals the capacity of the displayed cut, and then no flow could be larger.
4. Until the run ends there's a path to push along, whatever was chosen before, and every push raises the total.
5. The spare pane tells the truth: each pipe offers its unused capacity forward, and what it carries backward.
6. The network on the screen is the one in the teacher's file, apart from the capacities that were changed with e, and the header says `(changed)` just while any differs.
7. A file with mistakes is never guessed at. It's refused at the earliest wrong line, and no good line is blamed.
8. The screen never says to scroll a pane that has no room to show anything.
9. After a change of capacity, the total is what it was before, or the most that the changed network can carry, whichever is less.
10. The total is the listed pushes, less what the listed changes lost.
11. A push changes each pipe on its path by the amount typed, or by all that the path has room for if none is, and changes no other pipe. An amount that was forgotten or deleted affects no later key, and a number with punctuation never becomes a push or a capacity.
12. After any undo, the capacities, the flow and the list are just what they were before the thing that's undone.
13. No single key but u or Ctrl-C loses a push or a change for good.

## Other rules that a user would notice

### The file
- Names are compared exactly, even if they look alike. É as one character and É as two are different junctions.
- `source`, `sink` and `junctions` are allowed as names. So with a junction called `junctions`, a mistyped pipe such as `junctions -T 3` declares the junctions `-T` and `3`, which the picture then shows.
- Several `note` lines are joined, and a file with no title is known by its name.
- Lines end with LF or CR LF. Any other line break between two words is refused, even in a comment, since it could hide a pipe. So is a name with a control character.
- If any file has a mistake, the program names the first such file, and exits with 1 before it opens the screen. A file that isn't UTF-8 is refused as a whole, with no line.
- A name counts as declared if it's on any `source`, `sink` or `junctions` line, even a later one with a mistake of its own. Of two lines that clash, the later is the wrong one.
- While the source or the sink line is missing, no pipe is blamed for an undeclared name. The earliest other mistake is named, or else the missing line. A line that's there but wrong, such as a bare `source`, isn't missing.

### A run
- A path never visits a junction twice, and stops at the sink.
- A network with no way through is finished from the start, with a flow of 0.
- If several cuts limit the total equally, the one shown is the one nearest the source.
- Greed is stuck whenever only paths that take flow back are left, whoever chose the pushes. Then g clears the path, even one that's half chosen, and the words say why.
- Automatic play goes only by the pushes in the list, so a change never counts as taking back, and nor does a push from before an r or an o. Any command that works on the run pauses it, and so do typing an amount, e, the help and q's warning. It waits while another network is shown.
- An r or an o that alters none of the capacities, the flow and the list isn't counted for undo, though it still clears the path. An undo clears the path too, unless there's nothing to undo.
- Each network keeps its run and its changes while another is shown.
- q's warning pauses only the network that's shown, which stays paused after going back. Only a small y with no Alt or Ctrl quits. Any other key but Ctrl-C only closes the warning, even Y or Ctrl-Z, and a paste neither answers nor closes it.
- A network's size has no limit. Each push or change keeps a copy of the network for undo, so 2,000 pushes through 2,000 pipes take 130 MB, which r and o don't free. A change reroutes all of its excess at one key, so thousands of detours through 10,000 pipes hold the screen still for about half a minute.

### A typed number
- An amount and a capacity are typed alike, from digits and the punctuation `.`, `,`, `-`, `+` and `/`. Typing leaves the panes where they were scrolled to, and short of the sink it does nothing at all, outside e's question. Zeros in front don't alter a number, but each is a character for Backspace to delete.
- A paste counts as typed if it has only those characters, once the plain spaces, CRs and LFs around it are dropped. Any other paste does nothing, even a blank one or one with a tab.
- A number with punctuation is refused for that, before any other reason, and a refused number stays typed. The words refuse an amount as soon as it's typed, and Enter and Space then keep the path and push nothing. A capacity is refused at Enter, with `Type a whole number, in digits alone.`, or with `That capacity is too large.` if the capacities would add up to more than a file's may. That message stays until the number is edited or the pipe is left.
- An amount is forgotten by its push, by a change of capacity, and by ←, Esc, g, f, a, u, r and o, even if that key has nothing else to do. Everything else keeps it, so it waits while the help, e's question, q's warning or another network is shown, and keys pressed there don't touch it.

### e's question
- It starts at the first red pipe, or else at pipe 1, counting in the file's order. With no pipes, e does nothing.
- While it's open, it takes the place of the path or the verdict, the line of keys gives its keys, and no next step is highlighted. Only its own keys, scrolling, help and quitting work.
- Going to another pipe wraps around, clears what's typed, and brings that pipe into sight. Both panes draw it in reverse video, with its numbers in brackets, as in `[4/4]`.
- Enter with nothing typed, or with the same capacity, closes it as Esc does.
- A change clears the path, and is numbered among the pushes, with what was rerouted and lost only if there was an excess.
- An excess is rerouted to the pipe's far end, shortest path first. Such a path may pass through the source or the sink. Flow that only went round a loop is taken back, and counts as rerouted.
- What can't be rerouted is lost, from the pipes that brought it from the source and carried it on to the sink. The same keys always give the same result.

### The screen
- The same file is always laid out in the same way. A change keeps the order of the junctions and pipes, though the gaps grow or shrink to fit the numbers. So on 80 columns, a capacity of two digits makes lesson 2 or 4 scroll.
- The cut's pipes are clear without color. Its two sides needn't be, and a junction whose bar is too short for a █ or a ▒ shows its side only by color.
- A number or a name that runs past a pane's edge has … at that edge.
- If a path or the list of the cut's pipes doesn't fit below the panes, it scrolls together with the pushes. The end of the path, or the cut's capacity, is shown first.
- When the panes have no room for a single row of the picture, `Make the terminal taller to see the network.` takes their place, and wraps if it has to. That's below 12 rows if they're stacked, and below 9 if they're side by side. The header and the keys still work. The words get any rows that are left, so at 80 by 3, 40 by 4 and 20 by 5 they aren't shown.
