// Finds out where a link leads, without following it. The runtime won't follow one out of its
// folder either, but it prints a line of advice for programmers whenever it's asked to.
import file_details
import io
import system

// No system follows a longer chain, so this only cuts a loop short.
const max_links = 255

// Whether the way to `name` leaves the folder at any point. If it breaks off first, reading the
// file will say why.
pub fn leads_outside(folder: Path, name: Str) -> Bool {
  if walk(folder, name, absolute => below(folder, absolute)) is not :outside { return false }

  // An absolute link may only have seemed to leave. A guess is believed if it leads to a file or a
  // folder.
  guessed =
    walk(folder, name, absolute => below(folder, absolute) else guess_below(folder, absolute))
  guessed is not :inside
}

type Ending = inside | outside | nothing_to_read

// Goes from the folder to `name`, one name at a time. `locate` is given each absolute link's
// target, with a slash added, and returns the part of it that's below the folder, if it's in there.
fn walk<E>(folder: Path, name: Str, locate: fn(Str) -> Text? fails E) -> Ending {
  // `entered` has only real folders, and the next name to go to is the last in `ahead`.
  var entered = List<Text>(), ahead: List<Text> = [name], links = 0
  while ahead.pop() is some(next) {
    if next is "" | "." { continue }
    if next == ".." {
      if entered.pop() is none { return :outside }
      continue
    }

    entered.push(next)
    path = folder.inside(entered.join("/")) else return :inside
    found = file_details.metadata(path, false) else return :nothing_to_read
    match found.kind {
      :folder => {}
      :file => return :inside
      :pipe | :socket | :char_device | :block_device | :unknown => return :nothing_to_read
      :link => {
        if links == max_links { return :nothing_to_read }
        links += 1
        _ = entered.pop()
        var target = system.decode_file_name(file_details.link_target(path))
        if target.starts_with("/") {
          target = locate("{target}/") else return :outside
          entered.clear()
        }

        ahead.append(target.split('/').map(step => copy step).reversed())
      }
    }
  }

  :inside
}

// The rest of an absolute path that ends in a slash, if it begins with the folder's.
fn below(folder: Path, absolute: Str) -> Text? {
  // `relative_path_of` takes no `..`, so it's only given what comes before the first.
  (start, rest) = absolute.cut_text("/../")
  relative = folder.relative_path_of("{start}/") catch _ { return none }
  if rest is some(steps) { "{relative}/../{steps}" } else { relative }
}

// Say that /work/current is a link to /work/real, and the host runs `plan current` in /work. If
// orders.csv is a link to /work/current/good.csv, it stays in the folder, but `below` only knows
// the folder as `current` and /work/real. The limits hide the working folder, so this takes
// whatever comes before /current/ for it, and returns good.csv/.
//
// So a link to /elsewhere/current/good.csv passes too, if the folder has a good.csv of its own. The
// runtime then refuses to read it.
fn guess_below(folder: Path, absolute: Str) -> Text? {
  typed = folder.display().split('/').filter(step => step is not "" | ".").map(step => "/{step}")

  // If FOLDER was typed through no link or `..`, there's no other spelling to guess at.
  if io.real_path(folder).ends_with(typed.join("")) { return none }
  absolute.cut_text("{typed.join("")}/").1.map(rest => copy rest)
}
