# Reviews

## 2027-01-09, of 61149b2

I drove the built page in Chromium, and ran some of its shell scripts on real folders. I tried 40 ways
to write a pattern, odd names and sizes, a path listed twice, 900 TB, held keys, two tabs, full storage,
damaged saved lists, and newer lists followed by the old ones. At 50,000 files I tried one circle, one
shared file, one line of references, 500 patterns, 100,000 warnings, and 210 decisions after deleting a
folder. Each of those built in under four seconds. I saw no proved rule broken, and no fault in the
folder button.

### Bugs, worst first

**1. A file that a line of code loads isn't marked doubtful, if another string comes before `{` or `->`.**

- Input: the files are `boot.scene 1`, `ui/hard.png 20` and `sfx/alarm_1.wav 50`. The reference is
  `boot.scene -> ui/hard.png`, and `boot.scene` ships. The pattern is any one of these, in the style of
  Go, Rust or Swift, then Kotlin, then Java:

      if mode == "hard" { play("sfx/alarm_" + n) }
      "hard" -> play("sfx/alarm_$n.wav")
      case "hard" -> play("sfx/alarm_" + n);

- Right answer: alarm_1.wav is doubtful, and D asks first. SPEC.md says that a match is always marked, and
  README.md says that each string that isn't joined starts another name. It is marked if the first line
  has brackets round its condition.
- What it did: alarm_1.wav is in the queue with no mark, and there's no warning. With the first line,
  which the Project screen shows as just `*hard*`, D deleted it with no question, and the removal list
  has no "Doubtful" comment. `clip = if mode == "hard" { "sfx/alarm_" + n } else { "sfx/x.wav" }`
  misses it too.

**2. If the saved lists can't be read, nothing says so, and pasting them in again erases every decision.**

- Input: build `boot.scene 1`, `keep.png 50`, `old.png 40` and `c.png 9`, with `boot.scene` shipped,
  keep.png kept and old.png deleted. Cut the saved lists short (in a page test, `store_file` the first 30
  bytes of `sources/current`), and reload. Choose **Paste in your own project**, and build the same lists.
- Right answer: the page says that the saved project couldn't be read, as it does for damaged decisions.
  The decisions are intact, so they carry over, or at least aren't erased without a word. README.md says
  that a kept file stays kept, and that a build asks before it forgets a deletion.
- What it did: it opened on Lanternfall, as on a first visit, with the decisions still saved. The build
  then replaced them with none, with no question or notice. keep.png was first in the queue, and the
  removal list was empty.

**3. A wildcard reference in each of 1,000 scenes freezes the page for a minute, and then it panics.**

- Input: `boot.scene 1` ships. For each N from 0 to 999, the files have `lN/a.scene 1` and `lN/t0.png 5`
  to `lN/t48.png 5`, and the references have `lN/a.scene -> *.png`.
- Right answer: a queue of 1,000 scenes that share 49,000 files, or a prompt error that names the lines
  to change. The lists are allowed, and README.md warns only that they're slow.
- What it did: after 55 seconds it said "Something went wrong", built nothing and named no line. The
  console has `RangeError: Invalid array length`. With just 400 of those references, the build took 80
  seconds. With 300 it took 40, and a reload froze the page for another 25.

**4. The removal list names a file that doesn't exist, if the real name ends in white space.**

- Input: what README.md's `find` command prints for a folder with `boot.scene` and either `notes.txt `
  (with a last space) or `art/Icon` and a carriage return, which is how macOS names a folder's icon.
  Delete that file's cluster, and run the shell script.
- Right answer: the script removes that file, or the line is pointed out when the lists are read.
- What it did: with no warning, it wrote `rm -- notes.txt` or `rm -- art/Icon`. That failed with "No such
  file or directory", which stops the script.

### For the owner to decide

Each of these looks deliberate, or is a gap that README.md names. I saw each, and each could hurt a user.

- **A wrapped reference offers files that the game uses.** With `boot.scene,b.png,` and then
  `c.png,d.png`, both c.png and d.png are offered with no warning, though the first line ends in a comma.
- **A later argument that's only the start of a name marks nothing.** With bug 1's lists,
  `play("hard", "sfx/alarm_", n)` leaves alarm_1.wav unmarked, with no warning.
- **A pattern that names a folder without its last slash doesn't mark what's inside,** unlike a shipped
  line or a reference. `ui/icons` leaves `ui/icons/a.png` unmarked. If there's a `ui/icons.meta`, that
  counts as a match, so there's no warning either.
- **A regular expression marks nothing.** `sfx/step_\d+\.wav` leaves step_1.wav unmarked, with a warning.
- **One mistaken build can empty the removal list for good.** Ship `*`, build, and then put the old
  shipped line back. Every deletion is gone, and there was no question and is no Undo.
- **Two tabs that edit one list lose an edit silently.** One ships c.png and builds, and then the other
  ships d.png and builds. c.png is offered again.
- **A script may not name the file as it is on disk.** If the file list writes the project's top as a
  slash, the script has `rm -- /art/old.png`, which is outside the project. A Linux file that's called
  `art\old.png` becomes `rm -- art/old.png`. Both failed and stopped the script.
- **One file under two spellings counts twice.** `/art/old.png 500` and `art/old.png 500` free 1,000
  bytes, with no warning, though a slash at the start is ignored in other names.
