// Finds a name that's spelled in two ways, which the library would take for two audiences.
import ./names { likeness }

// A name, and what it's the name of. An episode's name only has to stand out within its show.
pub type Mention = show(Text) | country(Text) | episode(show: Text, name: Text)

fn Mention.key(self) -> Mention {
  match self {
    :show(name) => :show(likeness(name))
    :country(name) => :country(likeness(name))
    :episode(show, name) => :episode(show, likeness(name))
  }
}

spec fn Mention.is_like(self, other: Mention) -> Bool { self != other and @key() == other.key() }

pub spec fn none_are_alike(mentions: [Mention]) -> Bool {
  every one in mentions {
    every other in mentions { not one.is_like(other) }
  }
}

// The positions at which two alike names first appear, if there are any.
pub fn find_alike(mentions: [Mention]) -> (Size, Size)? {
  claim (result is none) == none_are_alike(mentions)
  claim if result is some((first, second)) {
    first < second < mentions.size
      and mentions[first].is_like(mentions[second])
      and not mentions[..first].has(mentions[first])
      and not mentions[..second].has(mentions[second])
  }

  var seen = Set<Mention>(), first_with_key = Map<Mention, Size>()
  for at, mention in mentions {
    invariant every other: Mention { seen.has(other) == mentions[..at].has(other) }
    invariant every earlier in mentions[..at] {
      first_with_key.get(earlier.key()) is some(first) and first < at and mentions[first] == earlier
    }

    invariant every key, first in first_with_key {
      first < at and mentions[first].key() == key and not mentions[..first].has(mentions[first])
    }

    // A forecast repeats a few names many times, and a key is slow to work out.
    if seen.has(mention) { continue }
    key = mention.key()
    if first_with_key.get(key) is some(first) { return (first, at) }
    _ = seen.add(mention)
    first_with_key[key] = at
  }

  none
}

pub data Spelling { mention: Mention, line: Size }
pub data TwoSpellings { first: Spelling, second: Spelling }

pub TwoSpellings is Shown {
  fn text(self) -> Text {
    subject = match @first.mention {
      :show(name) => "the show \"{name}\""
      :country(name) => "the country \"{name}\""
      :episode(show, name) => "the episode \"{name}\" of \"{show}\""
    }

    other = match @second.mention {
      :show(name) | :country(name) | :episode(_, name) => name
    }

    "{subject} on line {@first.line} is also spelled \"{other}\" on line {@second.line}"
  }
}
