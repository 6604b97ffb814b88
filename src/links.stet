// Finds out where a link leads, without following it. The runtime won't follow one out of its
// folder either, but it prints a line of advice for programmers whenever it's asked to.
import file_details
import io
import system

// No system follows a longer chain, so this only cuts a loop short.
const max_links = 255

// Whether the way to `name` leaves the folder at any point. If it breaks off first, reading the
// file will say why.
pub fn leads_outside(folder: Path, name: Str) -> Bool {
  // `entered` has only real folders, and the next name to go to is the last in `ahead`.
  var entered = List<Text>(), ahead: List<Text> = [name], links = 0, has_guessed = false
  while ahead.pop() is some(next) {
    if next is "" | "." { continue }
    if next == ".." {
      if entered.pop() is none { return true }
      continue
    }

    entered.push(next)
    path = folder.inside(entered.join("/")) else return false
    match file_details.metadata(path, false)?.kind {
      :folder => {}
      :file => return false
      :link if links < max_links => {
        links += 1
        _ = entered.pop()
        var target = system.decode_file_name(file_details.link_target(path))
        if target.starts_with("/") {
          ended = "{target}/"
          known = below(folder, ended)
          if known is none { has_guessed = true }
          target = known else guess_below(folder, ended) else return true
          entered.clear()
        }

        ahead.append(target.split('/').map(step => copy step).reversed())
      }
      else => return has_guessed
    }
  }

  false
}

// The rest of an absolute path that ends in a slash, if it begins with the folder's.
fn below(folder: Path, absolute: Str) -> Text? {
  // `relative_path_of` takes no `..`, so it's only given what comes before the first.
  (start, rest) = absolute.cut_text("/../")
  relative = folder.relative_path_of("{start}/") catch _ { return none }
  if rest is some(steps) { "{relative}/../{steps}" } else { relative }
}

// A link may also begin with the working folder, and go on as the command line does, through a link
// or a `..`. The limits hide the working folder, so any beginning is taken for it if that leads to
// a file. The runtime still refuses to read one that's outside.
fn guess_below(folder: Path, absolute: Str) -> Text? {
  typed = folder.display().split('/').filter(step => step is not "" | ".").map(step => "/{step}")
  if io.real_path(folder).ends_with(typed.join("")) { return none }
  absolute.cut_text("{typed.join("")}/").1.map(rest => copy rest)
}
