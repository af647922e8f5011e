// A team whose register has a workaround in every standing. The libraries are real, but their bugs
// are made up.
import server/scenarios { TestClient }
import ../../share/helpers { typed }
import ../../share/register { BugDetails, BugId, LibraryName, Title }
import ../../share/version { Version }
import ../../share/workaround { Details, Location, WorkaroundId }
import ../bugs
import ../libraries
import ../workarounds
import ./accounts { invited }
import ./records { as_seen, set_version }

// Max is a maintainer, and Ann and Bo are developers.
pub data Team { max: TestClient, ann: TestClient, bo: TestClient }

pub fn sample_team() -> Team {
  team = Team { max: invited("Max", :maintainer).0, ann: invited("Ann").0, bo: invited("Bo").0 }
  for (name, in_use) in sample_libraries {
    _ = team.max.send(Server.libraries.add(name, Version.read(in_use)))
  }

  for number, (library, title, fix) in sample_bugs {
    link = "https://issues.example/{library}/{number + 101}"
    _ = team.bo.send(Server.bugs.add(BugDetails { library, title, link, fixes: typed(fix) }))
  }

  for index, (title, location, bug_numbers) in sample_workarounds {
    author = if index % 2 == 0 { team.ann } else { team.bo }
    _ = author.send(Server.workarounds.add(Details {
      title,
      location,
      bug_ids: bug_numbers.map(it => BugId(it)),
    }))
  }

  team.bo.send(Server.workarounds.mark_removed(as_seen(team.bo, WorkaroundId(6)), "PR #482"))
  team.ann.send(Server.workarounds.mark_removed(as_seen(team.ann, WorkaroundId(8)), ""))
  set_version(team.max, "pg", "8.11.3")
  team
}

const sample_libraries: List<(LibraryName, Text)> = [
  ("react", "18.2.0"),
  ("vite", "5.9.2"),
  ("date-fns", "3.6.0"),
  ("pg", "8.12.0"),
  ("playwright", "1.44.1"),
  ("sharp", ""),
]

const sample_bugs: List<(LibraryName, Title, Text)> = [
  ("react", "Suspense fallback flickers on hydration", "18.3.0"),      // 1
  ("react", "useId repeats ids across roots", "18.1.0"),               // 2
  ("react", "Focus is lost when a portal remounts", "19.0.0"),         // 3
  ("vite", "CSS order differs between dev and build", "5.10.0"),       // 4
  ("vite", "Watcher misses renamed folders", "5.4.1"),                 // 5
  ("date-fns", "parseISO drops the offset at a clock change", "3.6"),  // 6
  ("pg", "Pool leaks a client after a timeout", "8.12.0"),             // 7
  ("playwright", "WebKit ignores setInputFiles", ""),                  // 8
  ("sharp", "HEIC photos lose their rotation", "0.33.2"),              // 9
]

const sample_workarounds: List<(Title, Location, List<Int>)> = [
  ("Prefix widget ids by hand", "web/embed/mount.tsx", [2]),  // W-1 is ready.
  ("Delay the skeleton by 50 ms", "web/ui/Skeleton.tsx", [1]),
  ("Import global styles twice", "web/main.tsx", [4]),
  ("Restore focus when a modal reopens", "web/ui/Modal.tsx", [1, 3]),
  ("Parse booking times as UTC first", "shared/dates.ts", [6]),   // W-5 is ready.
  ("Destroy the client after a timeout", "api/db/pool.ts", [7]),  // W-6 is needed again.
  ("Skip the upload test on WebKit", "e2e/upload.spec.ts", [8]),  // W-7 waits for a fix.
  ("Poll for folder changes", "vite.config.ts", [5]),             // W-8 is removed.
  ("Inline critical CSS on streamed pages", "web/server/render.tsx", [1, 4]),
  ("Rotate photos before resizing", "api/media/thumbnail.ts", [9]),
]

// An address of each screen that takes an account, for tests that look at them all.
pub const screens: List<Text> = [
  "/", "/workarounds", "/workarounds/new", "/workarounds/1", "/workarounds/2",
  "/workarounds/2/edit", "/bugs", "/libraries", "/libraries/1", "/planner?versions=1:2", "/history",
  "/people", "/account",
]
